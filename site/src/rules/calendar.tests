import ./samples { at, day }

expect at("2019-05-09", 8, 5).label() == "Thu 9 May 2019 at 08:05"
expect at("2020-02-29", 16, 0).label() == "Sat 29 Feb 2020 at 16:00"
expect first_day_of(2019 * 12 + 11) == day("2019-12-01")

test "a weekend or a holiday rolls forward to the next trading day" {
  expect trading_day_from(day("2019-05-10")) == day("2019-05-10")
  expect trading_day_from(day("2019-05-11")) == day("2019-05-13")
  expect trading_day_from(day("2020-12-25")) == day("2020-12-28")
  expect trading_day_from(day("2017-12-30")) == day("2018-01-02")
}

test "the exchange is open on every day that's rolled to" {
  for start in day("2000-01-01")..day("2030-01-01") {
    expect is_trading_day(trading_day_from(start))
  }
}

test "a wait is told in minutes, hours or days" {
  close = at("2019-05-09", 16, 0)
  expect time_between(close, at("2019-05-09", 16, 1)) == "1 minute"
  expect time_between(close, at("2019-05-09", 14, 0)) == "2 hours"
  expect time_between(close, at("2019-05-09", 8, 30)) == "7 hours 30 minutes"
  expect time_between(close, at("2019-05-10", 8, 30)) == "1 day"
  expect time_between(at("2019-06-01", 8, 30), close) == "23 days"
}
