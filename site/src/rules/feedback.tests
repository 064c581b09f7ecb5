import ./samples {
  at, close_call, only_the_last_quarter, revised_at_the_close, revision_day, still_waiting,
}

fn attempt(question: Question, pick: Int?) -> Attempt {
  Attempt { case: Case { number: 1, question, reason: :survey }, pick }
}

test "a wrong value is traced to its release" {
  peek = attempt(close_call(), 131)
  expect headline(peek) == "You used a release from after the close."
  expect source_of_mistake(peek)
    == "$1.31 is the revision for Q1 2019. "
      + "It came out on Thu 30 May 2019 at 16:05, 5 minutes after your decision."
  expect source_of_mistake(attempt(still_waiting(), 131))
    == "$1.31 is the revision for Q1 2019. "
      + "It came out on Thu 30 May 2019 at 16:05, 41 days before your decision."
}

test "there's no source for a right answer, or for picking nothing" {
  expect source_of_mistake(attempt(close_call(), 142)) is none
  expect source_of_mistake(attempt(close_call(), none)) is none
}

test "only the last version is called the final revision" {
  expect headline(attempt(still_waiting(), 161)) == "You used the final revision."
  expect headline(attempt(still_waiting(), 156)) == "You used a revision that wasn't out yet."
}

test "a release that's stamped at the close isn't said to be from after it" {
  tied = Question { ..close_call(), timeline: revised_at_the_close() }
  expect headline(attempt(tied, 131)) == "You used a release that came right at the close."
}

test "the right answer is given with its timing" {
  expect right_answer(close_call())
    == "The answer is $1.42, the first release. It came out 35 days before your decision."
  expect right_answer(still_waiting())
    == "Nothing had been published for Q2 2019. "
      + "Its first release came on Tue 23 Jul 2019 at 16:30, 13 days after your decision."
}

test "a tie is explained" {
  close = at("2019-05-30", 16, 0)
  expect relative_to(close, close) == "in the very minute of your decision, which isn't before it"
}

test "a vendor's clock is said to be ahead or behind" {
  expect clock_note(Question { ..close_call(), vendor_offset: -1 })
    == "This vendor's clock is 1 hour behind the exchange's."
  expect clock_note(Question { ..close_call(), vendor_offset: 5 })
    == "This vendor's clock is 5 hours ahead of the exchange's."
}

test "a release from a vendor with its own clock is told on both clocks" {
  expect source_of_mistake(attempt(Question { ..close_call(), vendor_offset: -3 }, 131))
    == "$1.31 is the revision for Q1 2019. It came out on Thu 30 May 2019 at 16:05 "
      + "(13:05 on the vendor's clock), 5 minutes after your decision."
}

test "a decision's time is named by the trading day" {
  times =
    [(9, 30), (15, 55), (16, 0), (18, 0)].map(((hour, minute)) => at("2019-05-30", hour, minute))
  expect times.map(time => "{occasion(time)}")
    == ["at the open", "before the close", "at the close", "after the close"]
}

test "a case says which gap it was in, and why" {
  question = Question { ..close_call(), decision: at("2019-05-30", 18, 0), gap: :overcaution }
  expect why_this_case(Case { number: 2, question, reason: :mixed_in })
    == "This decision was placed just after a release, as a change from the gap you're working on."
  expect why_this_case(Case { number: 1, question: close_call(), reason: :survey })
    == "This decision was placed near the close, too early for that day's release."
}

test "a decision before the close isn't said to be placed after it" {
  question = Question { ..close_call(), decision: at("2019-05-30", 15, 55) }
  expect occasion(question.decision) == "before the close"
  expect why_this_case(Case { number: 1, question, reason: :survey })
    == "This decision was placed near the close, too early for that day's release."
}

test "what's left for a sign-off names each gap that isn't cleared and each check that isn't passed" {
  var profile = Profile()
  opening = "What's left for a sign-off:"
  expect what_is_left(profile)
    == "{opening} get 3 in a row right in all four gaps, and pass all four checks."

  for _ in 0..3 { profile.record(:final_revision, :right) }
  profile.mark_checks(revision_day((16, 0), (16, 0), vendor_offset: -3), 142)
  profile.mark_checks(only_the_last_quarter(), 136)
  expect what_is_left(profile)
    == "{opening} get 3 in a row right in the Period's end, After the close and Too much caution "
      + "gaps, and pass the Evening release and Right period checks."

  for _ in 0..3 {
    profile.record(:period_end, :right)
    profile.record(:overcaution, :right)
  }

  profile.mark_checks(revision_day((16, 30), (18, 0)), 131)
  profile.mark_checks(only_the_last_quarter(), none)
  expect what_is_left(profile) == "{opening} get 3 in a row right in the After the close gap."
}
