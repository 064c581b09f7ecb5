// One trading idea, tested on an invented market in which it has no edge at all.
//
// At each close, the idea looks up the last quarter that has ended. It buys if the company beat
// expectations, sells short if it missed, and stays out if there's no figure.
import ./calendar { Day, Stamp, market_close }
import ./habits { Habit }
import ./timeline { Period, Stage }

pub const stake = 10_000

// A surprise is how far one version was above what people expected.
pub data Quarter { period: Period, surprises: [Int; 3] }

// `change` is what the stake gains, in dollars, from this day's close to the next.
pub data Session { day: Day, change: Int }

pub data Market { quarters: List<Quarter>, sessions: List<Session> }

// `profits` has the running total after each session.
pub data Backtest { habit: Habit?, profits: List<Int>, peeks: Int }

pub fn Backtest.profit(self) -> Int { @profits.last() else 0 }

// With no habit, this is the honest test.
pub fn run(market: Market, habit: Habit?) -> Backtest {
  claim result.habit == habit and result.profits.size == market.sessions.size
  claim if habit is none { result.peeks == 0 }
  claim every at, session in market.sessions {
    if habit is none {
      gain_at(result.profits, at) == honest_gain(market.quarters, session)
    }
  }

  var profits = List<Int>(), total = 0, peeks = 0
  for done, session in market.sessions {
    invariant profits.size == done and total == (profits.last() else 0)
    invariant every at in 0..done {
      if habit is none {
        gain_at(profits, at) == honest_gain(market.quarters, market.sessions[at])
      }
    }

    close = Stamp { day: session.day, minute: market_close }
    quarter = market.quarters.last_where(it => it.period.last_day < session.day)
    if quarter is some(ended) and look_up(ended.period, close, habit) is some(stage) {
      total += direction(ended.surprises[Int(stage)]) * session.change
      if not ended.period.released(stage).is_before(close) { peeks += 1 }
    }

    profits.push(total)
  }

  Backtest { habit, profits, peeks }
}

spec fn gain_at(profits: [Int], at: Int) -> Int {
  profits[at] - (if at == 0 { 0 } else { profits[at - 1] })
}

// The idea again, for one session and with no way to peek.
spec fn honest_gain(quarters: [Quarter], session: Session) -> Int {
  quarter = quarters.last_where(it => it.period.last_day < session.day) else return 0
  stage = quarter.period.known_at(Stamp { day: session.day, minute: 16 * 60 }) else return 0
  surprise = quarter.surprises[Int(stage)]
  if surprise > 0 { session.change } else if surprise < 0 { -session.change } else { 0 }
}

// Rewrite every figure that wasn't out by a day's close, and the honest test gains the same that
// day.
pub proof fn unreleased_figures_earn_nothing(one: Market, other: Market, at: Size) {
  require one.sessions == other.sessions and at < one.sessions.size
  require one.quarters.size == other.quarters.size

  spec close = Stamp { day: one.sessions[at].day, minute: 16 * 60 }

  require every index, quarter in one.quarters {
    quarter.period == other.quarters[index].period and every stage: Stage {
      if quarter.period.released(stage).is_before(close) {
        quarter.surprises[Int(stage)] == other.quarters[index].surprises[Int(stage)]
      }
    }
  }

  claim gain_at(run(one, none).profits, at) == gain_at(run(other, none).profits, at)
}

fn look_up(period: Period, close: Stamp, habit: Habit?) -> Stage? {
  if habit is some(followed) { followed.reads(period, close) } else { period.known_at(close) }
}

fn direction(surprise: Int) -> Int { surprise.clamp(-1, 1) }
