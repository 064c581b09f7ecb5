// Days and times on the invented exchange, whose clock never changes for summer.
import json { Json }
import time

// A day is counted from 1 January 1970, and a minute from midnight.
pub type Day = Int where 0 <= it <= 100_000
pub type Minute = Int where 0 <= it < minutes_per_day

pub const minutes_per_day = 24 * 60
pub const market_open = 9 * 60 + 30
pub const market_close = 16 * 60
pub const last_orders = market_close - 5

const weekday_names: [Str; 7] = ["Mon", "Tue", "Wed", "Thu", "Fri", "Sat", "Sun"]

pub data Stamp { day: Day, minute: Minute }
pub Stamp is Json

pub fn Stamp.in_minutes(self) -> Int { @day * minutes_per_day + @minute }

pub fn Stamp.plus_minutes(self, minutes: Int) -> Stamp {
  total = @in_minutes() + minutes
  Stamp { day: total / minutes_per_day, minute: total % minutes_per_day }
}

// Nothing is before itself, so a release in the decision's own minute comes too late.
pub fn Stamp.is_before(self, other: Stamp) -> Bool {
  claim result == (@day < other.day or (@day == other.day and @minute < other.minute))

  @in_minutes() < other.in_minutes()
}

pub fn date_of(day: Day) -> time.Date { time.Date.from_day_number(day) }

// Months are counted from January of the year 0, so that they can be added to.
pub fn first_day_of(month: Int) -> Day {
  date = time.Date.of(month / 12, month % 12 + 1, 1) else panic("no such month")
  date.day_number()
}

// The exchange is shut at weekends, at Christmas and on New Year's Day.
pub fn is_trading_day(day: Day) -> Bool {
  date = date_of(day)
  is_holiday = (date.month, date.day) is (1, 1) | (12, 25)
  date.weekday() <= 5 and not is_holiday
}

// The exchange is never shut for more than three days in a row.
pub fn trading_day_from(day: Day) -> Day {
  claim day <= result <= day + 3

  for wait in 0..3 {
    if is_trading_day(day + wait) { return day + wait }
  }

  day + 3
}

pub fn month_name(day: Day) -> Text { time.month_names[date_of(day).month - 1].first_bytes(3) }

// As in "9 May".
pub fn short_date(day: Day) -> Text { "{date_of(day).day} {month_name(day)}" }

// As in "Thu 9 May 2019".
pub fn long_date(day: Day) -> Text {
  date = date_of(day)
  "{weekday_names[date.weekday() - 1]} {short_date(day)} {date.year}"
}

pub fn clock_time(minute: Minute) -> Text {
  "{(minute / 60).zero_pad(2)}:{(minute % 60).zero_pad(2)}"
}

pub fn Stamp.label(self) -> Text { "{long_date(@day)} at {clock_time(@minute)}" }

// Within a day this is exact, and otherwise it's the number of days between the two dates.
pub fn time_between(a: Stamp, b: Stamp) -> Text {
  if a.day != b.day { return (a.day - b.day).abs().with_noun("day", "days") }

  apart = (a.minute - b.minute).abs()
  hours = (apart / 60).with_noun("hour", "hours")
  minutes = (apart % 60).with_noun("minute", "minutes")
  if apart < 60 { minutes } else if apart % 60 == 0 { hours } else { "{hours} {minutes}" }
}
