// Invents ten years of a share whose price moves only by chance and by news, as the news comes out.
import random { Rng }
import ./backtest { Market, Quarter, Session }
import ./calendar { Day, Stamp, first_day_of, is_trading_day, market_close }
import ./invent { release_after }
import ./placing { one_of }
import ./timeline { Period }

pub const first_year = 2015
pub const years = 10

const daily_noise = 45
const dollars_per_point = 15

pub fn invent_market(seed: Int) -> Market {
  var rng = random.new(seed), quarters = List<Quarter>(), sessions = List<Session>()
  for index in 0..4 * years {
    quarters.push(invent_quarter(first_year * 12 + 3 * (index - 1), edit rng))
  }

  news = news_by_day(quarters)
  for day in first_day_of(first_year * 12)..first_day_of((first_year + years) * 12) {
    if not is_trading_day(day) { continue }
    noise = rng.between(-daily_noise, daily_noise)
    sessions.push(Session { day, change: noise + dollars_per_point * (news.get(day) else 0) })
  }

  Market { quarters, sessions }
}

// A revision is as likely to go up as down, so no version says anything about the next.
fn invent_quarter(first_month: Int, edit rng: Rng) -> Quarter {
  last_day = first_day_of(first_month + 3) - 1
  first = evening_after(last_day, edit rng)
  revised = evening_after(first.day, edit rng)
  final = evening_after(revised.day, edit rng)

  surprise = rng.between(1, 30) * one_of([-1, 1], edit rng)
  corrected = surprise + rng.between(-16, 16)
  Quarter {
    period: Period { first_day: first_day_of(first_month), last_day, first, revised, final },
    surprises: [surprise, corrected, corrected + rng.between(-16, 16)],
  }
}

// This company always reports five minutes after the close, and is done within the next quarter.
fn evening_after(day: Day, edit rng: Rng) -> Stamp {
  Stamp { day: release_after(day, 21, edit rng).day, minute: market_close + 5 }
}

// The price only reacts to the part of a release that's new.
fn news_by_day(quarters: [Quarter]) -> Map<Day, Int> {
  var news = Map<Day, Int>()
  for quarter in quarters {
    [first, revised, final] = quarter.surprises
    news[quarter.period.first.day] = first
    news[quarter.period.revised.day] = revised - first
    news[quarter.period.final.day] = final - revised
  }

  news
}
