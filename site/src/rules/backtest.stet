// One trading idea, tested on an invented market in which it has no edge at all.
//
// At each close, the idea looks up the last quarter that has ended. It buys if the company beat
// expectations, sells short if it missed, and stays out if there's no figure.
import ./calendar { Day, Stamp, market_close }
import ./habits { Habit }
import ./timeline { Period, Stage }

pub const stake = 10_000

// A surprise is how far one version was above what people expected.
pub data Quarter { period: Period, surprises: [Int; 3] }

// `change` is what the stake gains, in dollars, from this day's close to the next.
pub data Session { day: Day, change: Int }

pub data Market { quarters: List<Quarter>, sessions: List<Session> }

// `profits` has the running total after each session.
pub data Backtest { habit: Habit?, profits: List<Int>, peeks: Int }

pub fn Backtest.profit(self) -> Int { @profits.last() else 0 }

// With no habit, this is the honest test.
pub fn run(market: Market, habit: Habit?) -> Backtest {
  claim if habit is none { result.peeks == 0 }

  var profits = List<Int>(), total = 0, peeks = 0
  for session in market.sessions {
    close = Stamp { day: session.day, minute: market_close }
    quarter = market.quarters.last_where(it => it.period.last_day < session.day)
    if quarter is some(ended) and look_up(ended.period, close, habit) is some(stage) {
      total += direction(ended.surprises[Int(stage)]) * session.change
      if not ended.period.released(stage).is_before(close) { peeks += 1 }
    }

    profits.push(total)
  }

  Backtest { habit, profits, peeks }
}

fn look_up(period: Period, close: Stamp, habit: Habit?) -> Stage? {
  shortcut = habit else return period.known_at(close)
  shortcut.reads(period, close)
}

fn direction(surprise: Int) -> Int { surprise.clamp(-1, 1) }
