import ./samples { at, first_quarter }

test "each wrong pick is put down to the habit that explains it" {
  waiting = at("2019-04-10", 16, 0)
  expect diagnose(first_quarter(), waiting, none) is none
  expect diagnose(first_quarter(), waiting, :first) == :period_end
  expect diagnose(first_quarter(), waiting, :revised) == :final_revision
  expect diagnose(first_quarter(), waiting, :final) == :final_revision

  five_minutes_early = at("2019-05-30", 16, 0)
  expect diagnose(first_quarter(), five_minutes_early, none) == :overcaution
  expect diagnose(first_quarter(), five_minutes_early, :first) is none
  expect diagnose(first_quarter(), five_minutes_early, :revised) == :after_close
  expect diagnose(first_quarter(), five_minutes_early, :final) == :final_revision
}

test "the final revision is right once it's out, and the one before it is then too cautious" {
  expect diagnose(first_quarter(), at("2019-08-06", 10, 1), :final) is none
  expect diagnose(first_quarter(), at("2019-08-06", 10, 1), :revised) == :overcaution
}

test "each habit reads the same timeline in its own way" {
  readings = Habit.all.map(habit => habit.reads(first_quarter(), at("2019-05-30", 16, 0)))
  expect readings == [some(:first), some(:final), some(:revised), some(:first)]

  expect Habit.period_end.reads(first_quarter(), at("2019-03-31", 16, 0)) is none
  expect Habit.period_end.reads(first_quarter(), at("2019-04-01", 9, 30)) == :first
  expect Habit.overcaution.reads(first_quarter(), at("2019-05-02", 16, 0)) is none
  expect Habit.overcaution.reads(first_quarter(), at("2019-05-03", 16, 0)) == :first
}

fn gaps_at(decision: Stamp) -> List<Habit> {
  Habit.all.filter(habit => habit.has_in_gap(first_quarter(), decision))
}

test "the gaps are where their names say" {
  expect gaps_at(at("2019-03-31", 16, 0)).is_empty()
  expect gaps_at(at("2019-04-01", 16, 0)) == [:period_end]
  expect gaps_at(at("2019-04-25", 9, 30)) == [:overcaution]
  expect gaps_at(at("2019-05-15", 16, 0)) == [:final_revision]
  expect gaps_at(at("2019-05-30", 16, 0)) == [:after_close]
  expect gaps_at(at("2019-05-30", 18, 0)) == [:overcaution]
  expect gaps_at(at("2019-12-02", 16, 0)).is_empty()
}

test "the gap after the close opens five minutes before it" {
  times = [(9, 30), (15, 54), (15, 55), (16, 0), (16, 1)]
  gaps = times.map(((hour, minute)) => gaps_at(at("2019-05-30", hour, minute)))
  expect gaps.map(found => found.has(:after_close)) == [false, false, true, true, false]
}

test "a release is fresh for a week" {
  expect gaps_at(at("2019-08-13", 18, 0)) == [:overcaution]
  expect gaps_at(at("2019-08-14", 9, 30)).is_empty()
}
