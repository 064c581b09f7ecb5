import ./samples { at, first_quarter, second_quarter, two_quarters }

test "nothing is known until the first release, though the period has ended" {
  expect first_quarter().known_at(at("2019-02-01", 12, 0)) is none
  expect first_quarter().known_at(at("2019-04-24", 23, 59)) is none
  expect first_quarter().known_at(at("2019-04-25", 8, 31)) == :first
}

test "a release in the decision's own minute is too late" {
  expect first_quarter().known_at(at("2019-05-30", 16, 5)) == :first
  expect first_quarter().known_at(at("2019-05-30", 16, 6)) == :revised
}

expect first_quarter().known_at(at("2199-01-01", 0, 0)) == :final

test "a value leads back to its version" {
  expect two_quarters().source_of(118) == Version { period: 0, stage: :final }
  expect two_quarters().source_of(150) == Version { period: 1, stage: :first }
  expect two_quarters().source_of(119) is none
}

test "values that collide are moved apart, and the rest are kept" {
  timeline = Timeline([first_quarter(), second_quarter()], [5, 5, 6, -1, 5, 20])
  expect timeline.versions().map(version => timeline.value(version)) == [5, 6, 7, -1, 8, 20]
}
