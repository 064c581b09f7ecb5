// Hand-made data that several files' tests share.
import time
import ./audit { Audit, Row, Worksheet }
import ./calendar { Day, Stamp }
import ./methods { Method }
import ./question { Question }
import ./report { Report, RowChoice }
import ./timeline { Period, Timeline }

pub fn day(date: Str) -> Day {
  (time.Date.parse(date) else panic("not a date")).day_number()
}

pub fn at(date: Str, hour: Int, minute: Int) -> Stamp {
  Stamp { day: day(date), minute: hour * 60 + minute }
}

pub fn first_quarter() -> Period {
  Period {
    first_day: day("2019-01-01"),
    last_day: day("2019-03-31"),
    first: at("2019-04-25", 8, 30),
    revised: at("2019-05-30", 16, 5),
    final: at("2019-08-06", 10, 0),
  }
}

pub fn second_quarter() -> Period {
  Period {
    first_day: day("2019-04-01"),
    last_day: day("2019-06-30"),
    first: at("2019-07-23", 16, 30),
    revised: at("2019-08-29", 7, 0),
    final: at("2019-10-31", 14, 0),
  }
}

pub fn two_quarters() -> Timeline {
  Timeline([first_quarter(), second_quarter()], [142, 131, 118, 150, 156, 161])
}

pub fn revised_at_the_close() -> Timeline {
  tied = Period { ..first_quarter(), revised: at("2019-05-30", 16, 0) }
  Timeline([tied, second_quarter()], [142, 131, 118, 150, 156, 161])
}

// Q1's revision from $1.42 to $1.31 comes out five minutes after this decision.
pub fn close_call() -> Question {
  Question {
    publisher: "Orrin & Vale",
    metric: :earnings,
    timeline: two_quarters(),
    asked: 0,
    decision: at("2019-05-30", 16, 0),
    gap: :after_close,
    rank: :trainee,
  }
}

// Q1's revision to $1.31 and the decision are both on 30 May, each at an hour and a minute.
pub fn revision_day(revised: (Int, Int), decided: (Int, Int), vendor_offset: Int = 0) -> Question {
  first = Period {
    ..first_quarter(),
    first: at("2019-04-25", 7, 0),
    revised: at("2019-05-30", revised.0, revised.1),
    final: at("2019-07-16", 8, 30),
  }

  second = Period { ..second_quarter(), first: at("2019-08-01", 7, 0) }
  Question {
    ..close_call(),
    timeline: Timeline([first, second], [142, 131, 136, 150, 156, 161]),
    decision: at("2019-05-30", decided.0, decided.1),
    gap: if revised < decided { :overcaution } else { :after_close },
    vendor_offset,
  }
}

// Q2 isn't out until 1 August, so the newest record is Q1's final revision, $1.36.
pub fn only_the_last_quarter() -> Question {
  decision = at("2019-07-22", 9, 30)
  Question { ..revision_day((16, 5), (16, 0)), asked: 1, decision, gap: :period_end }
}

// Q2 has ended, and its first release is 13 days away.
pub fn still_waiting() -> Question {
  Question { ..close_call(), asked: 1, decision: at("2019-07-10", 16, 0), gap: :period_end }
}

// Six decisions on three quarters of 2019, in which every faulty method goes wrong in its own way.
pub fn worksheet(vendor_offset: Int = 5) -> Worksheet {
  first = revision_day((16, 0), (16, 0)).period()
  second = Period {
    ..second_quarter(),
    first: at("2019-08-01", 8, 30),
    revised: at("2019-09-10", 16, 30),
    final: at("2019-10-24", 10, 0),
  }

  third = Period {
    first_day: day("2019-07-01"),
    last_day: day("2019-09-30"),
    first: at("2019-11-05", 7, 0),
    revised: at("2019-12-12", 16, 30),
    final: at("2020-01-28", 14, 0),
  }

  Worksheet {
    publisher: "Orrin & Vale",
    metric: :earnings,
    timeline: Timeline([first, second, third], [142, 131, 136, 155, 149, 152, 161, 166, 158]),
    vendor_offset,
    rows: [
      Row { asked: 0, decision: at("2019-04-30", 9, 30), gap: :final_revision },
      Row { asked: 0, decision: at("2019-05-30", 16, 0), gap: :after_close },
      Row { asked: 1, decision: at("2019-07-22", 9, 30), gap: :period_end },
      Row { asked: 1, decision: at("2019-09-10", 18, 0), gap: :overcaution },
      Row { asked: 2, decision: at("2019-11-05", 9, 30), gap: :overcaution },
      Row { asked: 2, decision: at("2019-12-12", 15, 55), gap: :after_close },
    ],
  }
}

// The same decisions on revenue that was saved in tenths. All nine values keep them, since each
// rounds to the same million as another.
pub fn crowded_revenue() -> Worksheet {
  values = [8883, 8884, 8882, 8885, 8886, 8894, 8880, 8888, 8889]
  Worksheet {
    ..worksheet(),
    metric: :revenue,
    timeline: Timeline(worksheet().timeline.periods, values),
  }
}

pub fn audit_of(method: Method, number: Size = 1) -> Audit {
  Audit { number, sheet: worksheet(), method }
}

// The colleague's values are kept, except in the given rows, which are counted from 1.
pub fn report_on(method: Method, replaced: [(Int, Int?)], named: Method) -> Report {
  var choices = [RowChoice.keep; 6]
  for (row, pick) in replaced { choices[row - 1] = :replace(pick) }
  Report { audit: audit_of(method), choices, named }
}
