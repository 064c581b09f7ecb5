import ./samples { at, day, first_quarter, second_quarter }

// How a timeline with just these values writes them.
fn written(unit: Unit, values: [Int]) -> List<Text> {
  values.map(value => unit.show(value, values))
}

expect written(:dollars, [105, 7, -7, 142]) == ["$1.05", "$0.07", "−$0.07", "$1.42"]
expect written(:percent, [0, -3, 124, 226]) == ["0.0%", "−0.3%", "12.4%", "22.6%"]
expect written(:thousands, [187, 274]) == ["187k", "274k"]

test "revenue is written to the nearest million, and a half goes up" {
  expect written(:millions, [3513, 3615, 3625, 4120]) == ["$351m", "$362m", "$363m", "$412m"]
  expect [994, 995, 8500].flat_map(alone => written(:millions, [alone]))
    == ["$99m", "$100m", "$850m"]
  expect written(:millions, [-5, -6]) == ["$0m", "−$1m"]
}

test "only revenues that would look the same keep their tenths" {
  expect written(:millions, [3614, 3615, 3624, 3625]) == ["$361m", "$361.5m", "$362.4m", "$363m"]
  expect written(:millions, [3620, 3564, 3619, 3621]) == ["$362.0m", "$356m", "$361.9m", "$362.1m"]
}

test "no two values look the same" {
  unit = each(Unit.all)
  values = List.filled_by(11_000, index => index - 1000)
  expect Set.of(values.chunks(9).list().flat_map(timeline => written(unit, timeline))).size
    == 11_000
}

test "no two revenues on a timeline look the same, however close they are" (tenths: Set<u8>) {
  values = tenths.keys().map(it => 3500 + Int(it))
  expect Set.of(written(:millions, values)).size == values.size
}

test "a period is named as a quarter or a month" {
  expect period_name(first_quarter()) == "Q1 2019" and period_name(second_quarter()) == "Q2 2019"
  expect period_name(Period { ..first_quarter(), first_day: day("2019-03-01") }) == "Mar 2019"
}

test "a year's last period keeps its own year, though it's published in the next" {
  last_quarter = Period {
    first_day: day("2019-10-01"),
    last_day: day("2019-12-31"),
    first: at("2020-01-30", 8, 30),
    revised: at("2020-03-05", 8, 30),
    final: at("2020-04-16", 8, 30),
  }

  expect period_name(last_quarter) == "Q4 2019"
  expect period_name(Period { ..last_quarter, first_day: day("2019-12-01") }) == "Dec 2019"
}
