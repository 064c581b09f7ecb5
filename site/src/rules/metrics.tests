import ./samples { at, day, first_quarter, second_quarter }

expect [105, 7, -7].map(cents => Unit.dollars.show(cents)) == ["$1.05", "$0.07", "−$0.07"]
expect [0, -3, 124].map(tenths => Unit.percent.show(tenths)) == ["0.0%", "−0.3%", "12.4%"]
expect Unit.millions.show(4120) == "$412.0m" and Unit.thousands.show(187) == "187k"

test "no two values look the same" {
  unit = each(Unit.all)
  expect Set.of(List.filled_by(11_000, index => unit.show(index - 1000))).size == 11_000
}

test "a period is named as a quarter or a month" {
  expect period_name(first_quarter()) == "Q1 2019" and period_name(second_quarter()) == "Q2 2019"
  expect period_name(Period { ..first_quarter(), first_day: day("2019-03-01") }) == "Mar 2019"
}

test "a year's last period keeps its own year, though it's published in the next" {
  last_quarter = Period {
    first_day: day("2019-10-01"),
    last_day: day("2019-12-31"),
    first: at("2020-01-30", 8, 30),
    revised: at("2020-03-05", 8, 30),
    final: at("2020-04-16", 8, 30),
  }

  expect period_name(last_quarter) == "Q4 2019"
  expect period_name(Period { ..last_quarter, first_day: day("2019-12-01") }) == "Dec 2019"
}
