import ./backtest { run }
import ./habits { Habit }

fn average_profit(markets: [Market], habit: Habit?) -> Int {
  markets.sum(market => run(market, habit).profit()) / markets.size
}

test "over many histories the idea makes nothing, unless it peeks" {
  set_time_limit(120s)
  markets = List.filled_by(40, seed => invent_market(seed))
  expect average_profit(markets, none).abs() < 600
  for habit in [Habit.period_end, :final_revision, :after_close] {
    expect average_profit(markets, habit) > 8000
  }
}

test "every release is on a day that's traded, before the next quarter ends" {
  market = invent_market(each(0..3))
  for index, quarter in market.quarters {
    expect market.sessions.any(session => session.day == quarter.period.final.day)
    if market.quarters.get(index + 1) is some(next) {
      expect quarter.period.final.day <= next.period.last_day
    }
  }
}
