// Hand-made data that several files' tests share.
import time
import ./calendar { Day, Stamp }
import ./question { Question }
import ./timeline { Period, Timeline }

pub fn day(date: Str) -> Day {
  (time.Date.parse(date) else panic("not a date")).day_number()
}

pub fn at(date: Str, hour: Int, minute: Int) -> Stamp {
  Stamp { day: day(date), minute: hour * 60 + minute }
}

pub fn first_quarter() -> Period {
  Period {
    first_day: day("2019-01-01"),
    last_day: day("2019-03-31"),
    first: at("2019-04-25", 8, 30),
    revised: at("2019-05-30", 16, 5),
    final: at("2019-08-06", 10, 0),
  }
}

pub fn second_quarter() -> Period {
  Period {
    first_day: day("2019-04-01"),
    last_day: day("2019-06-30"),
    first: at("2019-07-23", 16, 30),
    revised: at("2019-08-29", 7, 0),
    final: at("2019-10-31", 14, 0),
  }
}

pub fn two_quarters() -> Timeline {
  Timeline([first_quarter(), second_quarter()], [142, 131, 118, 150, 156, 161])
}

pub fn revised_at_the_close() -> Timeline {
  tied = Period { ..first_quarter(), revised: at("2019-05-30", 16, 0) }
  Timeline([tied, second_quarter()], [142, 131, 118, 150, 156, 161])
}

// Q1's revision from $1.42 to $1.31 comes out five minutes after this decision.
pub fn close_call() -> Question {
  Question {
    publisher: "Orrin & Vale",
    metric: :earnings,
    timeline: two_quarters(),
    asked: 0,
    decision: at("2019-05-30", 16, 0),
    gap: :after_close,
    rank: :trainee,
  }
}

// Q2 has ended, and its first release is 13 days away.
pub fn still_waiting() -> Question {
  Question { ..close_call(), asked: 1, decision: at("2019-07-10", 16, 0), gap: :period_end }
}
