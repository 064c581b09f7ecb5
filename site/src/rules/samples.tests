// Hand-made data that several files' tests share.
import time
import ./calendar { Day, Stamp }
import ./timeline { Period, Timeline }

pub fn day(date: Str) -> Day {
  (time.Date.parse(date) else panic("not a date")).day_number()
}

pub fn at(date: Str, hour: Int, minute: Int) -> Stamp {
  Stamp { day: day(date), minute: hour * 60 + minute }
}

pub fn first_quarter() -> Period {
  Period {
    first_day: day("2019-01-01"),
    last_day: day("2019-03-31"),
    first: at("2019-04-25", 8, 30),
    revised: at("2019-05-30", 16, 5),
    final: at("2019-08-06", 10, 0),
  }
}

pub fn second_quarter() -> Period {
  Period {
    first_day: day("2019-04-01"),
    last_day: day("2019-06-30"),
    first: at("2019-07-23", 16, 30),
    revised: at("2019-08-29", 7, 0),
    final: at("2019-10-31", 14, 0),
  }
}

pub fn two_quarters() -> Timeline {
  Timeline([first_quarter(), second_quarter()], [142, 131, 118, 150, 156, 161])
}
