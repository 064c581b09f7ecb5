import ../rules/samples { at, close_call }

test "a decision's time is named by the trading day" {
  times =
    [(9, 30), (15, 55), (16, 0), (18, 0)].map(((hour, minute)) => at("2019-05-30", hour, minute))
  expect times.map(time => "{occasion(time)}")
    == ["at the open", "before the close", "at the close", "after the close"]
}

test "a vendor's clock is said to be ahead or behind" {
  expect clock_note(Question { ..close_call(), vendor_offset: -1 })
    == "This vendor's clock is 1 hour behind the exchange's."
  expect clock_note(Question { ..close_call(), vendor_offset: 5 })
    == "This vendor's clock is 5 hours ahead of the exchange's."
}
