import ./habits { Habit }
import ./invent { invent_question }
import ./rank { Rank }
import ./samples { day, two_quarters }

expect [6 * 60, 13 * 60, 20 * 60].map(minute => working_day.percent(minute)) == [0.0, 50.0, 100.0]

test "the axis runs from the first period to past the last release" {
  days = days_of(two_quarters())
  expect days == Axis { start: day("2019-01-01"), end: day("2019-12-30") }
  expect month_starts(days).size == 12 and month_starts(days)[2] == day("2019-03-01")
}

test "every decision and release fits on both drawings" (gap: Habit, rank: Rank, seed: Int) {
  question = invent_question(gap, rank, seed)
  days = days_of(question.timeline)
  releases = question.timeline.versions().map(version => question.timeline.released(version))
  for stamp in releases + [question.decision] {
    expect days.start < stamp.day < days.end and working_day.start < stamp.minute < working_day.end
  }
}
