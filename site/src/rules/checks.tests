import ./habits { Habit }
import ./invent { invent_question }
import ./rank { Rank }
import ./samples {
  at, close_call, first_quarter, only_the_last_quarter, revision_day, second_quarter,
}
import ./shortcuts { Shortcut }
import ./timeline { Period, Timeline }

fn marks(question: Question, pick: Int?) -> Text {
  Check.all
    .filter_map(check => check.mark_for(question, pick).map(mark => "{check.title} {mark.name}"))
    .join(", ")
}

test "a release after the close that's printed before it tests the vendor's clock" {
  question = revision_day((16, 5), (16, 0), vendor_offset: -3)
  expect marks(question, 142) == "Vendor's clock passed"
  expect marks(question, 131) == "Vendor's clock missed"
    and question.judge(131) == :slip(:after_close)
  expect marks(question, 136) == "" and question.judge(136) == :slip(:final_revision)
  expect marks(question, none) == ""
}

test "a fair release that's printed after the decision can miss the vendor's clock, but not pass it" {
  question = revision_day((15, 50), (16, 0), vendor_offset: 5)
  expect marks(question, 131) == "" and question.judge(131) == :right
  expect marks(question, 142) == "Vendor's clock missed"
    and question.judge(142) == :slip(:overcaution)
}

test "a release in the decision's own minute tests that check, and maybe the clock as well" {
  expect marks(revision_day((16, 0), (16, 0)), 142) == "Same minute passed"
  expect marks(revision_day((16, 0), (16, 0)), 131) == "Same minute missed"

  behind = revision_day((16, 0), (16, 0), vendor_offset: -3)
  expect marks(behind, 142) == "Vendor's clock passed, Same minute passed"
  expect marks(behind, 131) == "Vendor's clock missed, Same minute missed"
}

test "a fair release tests the evening's check from 16:00 on, and no earlier" {
  evening = revision_day(each((16, 30), (16, 0)), (18, 0))
  expect marks(evening, 131) == "Evening release passed"
  expect marks(evening, 142) == "Evening release missed"
    and evening.judge(142) == :slip(:overcaution)
  expect marks(evening, none) == ""

  earlier = each(revision_day((15, 50), (16, 0)), revision_day((15, 59), (18, 0)))
  expect marks(earlier, 131) == "" and marks(earlier, 142) == ""
}

test "any value from another period misses the right period, even in a case that doesn't test it" {
  expect marks(only_the_last_quarter(), none) == "Right period passed"
  expect marks(only_the_last_quarter(), each(136, 142)) == "Right period missed"
  expect marks(only_the_last_quarter(), 150) == ""
  expect marks(close_call(), 142) == "" and marks(close_call(), 161) == "Right period missed"
}

test "another period's record has to be strictly newer than the answer to test the right period" {
  (minute, expected) = each((29, ""), (30, ""), (31, "Right period passed"))
  first = Period { ..first_quarter(), final: at("2019-07-23", 16, minute) }
  timeline = Timeline([first, second_quarter()], [142, 131, 118, 150, 156, 161])
  decision = at("2019-07-24", 9, 30)
  expect marks(Question { ..close_call(), timeline, asked: 1, decision, gap: :overcaution }, 150)
    == expected
}

test "each shortcut picks what it would from the vendor's records" {
  (gap, rank) = (each(Habit.all), each(Rank.all))
  for seed in 0..200 {
    question = invent_question(gap, rank, seed)
    expect Check.all.map(check => check.shortcut_pick(question))
      == Shortcut.all.map(shortcut => shortcut.pick(question))
  }
}
