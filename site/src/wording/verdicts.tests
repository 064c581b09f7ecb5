import ../rules/habits { Habit }
import ../rules/profile { Profile }
import ../rules/report { RowChoice }
import ../rules/sample_drills { after_right_answers, hand_in }
import ../rules/samples { at, close_call, revised_at_the_close, still_waiting }
import ./cases { occasion }

fn attempt(question: Question, pick: Int?) -> Attempt {
  Attempt { case: Case { number: 1, question, reason: :survey }, pick }
}

test "a wrong value is traced to its release" {
  peek = attempt(close_call(), 131)
  expect headline(peek) == "You used a release from after the close."
  expect source_of_mistake(peek)
    == "$1.31 is the revision for Q1 2019. "
      + "It came out on Thu 30 May 2019 at 16:05, 5 minutes after your decision."
  expect source_of_mistake(attempt(still_waiting(), 131))
    == "$1.31 is the revision for Q1 2019. "
      + "It came out on Thu 30 May 2019 at 16:05, 41 days before your decision."
}

test "there's no source for a right answer, or for picking nothing" {
  expect source_of_mistake(attempt(close_call(), 142)) is none
  expect source_of_mistake(attempt(close_call(), none)) is none
}

test "only the last version is called the final revision" {
  expect headline(attempt(still_waiting(), 161)) == "You used the final revision."
  expect headline(attempt(still_waiting(), 156)) == "You used a revision that wasn't out yet."
}

test "a release that's stamped at the close isn't said to be from after it" {
  tied = Question { ..close_call(), timeline: revised_at_the_close() }
  expect headline(attempt(tied, 131)) == "You used a release that came right at the close."
}

test "the right answer is given with its timing" {
  expect right_answer(close_call())
    == "The answer is $1.42, the first release. It came out 35 days before your decision."
  expect right_answer(still_waiting())
    == "Nothing had been published for Q2 2019. "
      + "Its first release came on Tue 23 Jul 2019 at 16:30, 13 days after your decision."
}

test "a tie is explained" {
  close = at("2019-05-30", 16, 0)
  expect relative_to(close, close) == "in the very minute of your decision, which isn't before it"
}

test "a release from a vendor with its own clock is told on both clocks" {
  expect source_of_mistake(attempt(Question { ..close_call(), vendor_offset: -3 }, 131))
    == "$1.31 is the revision for Q1 2019. It came out on Thu 30 May 2019 at 16:05 "
      + "(13:05 on the vendor's clock), 5 minutes after your decision."
}

test "a case says which gap it was in, and why" {
  question = Question { ..close_call(), decision: at("2019-05-30", 18, 0), gap: :overcaution }
  expect why_this_case(Case { number: 2, question, reason: :mixed_in })
    == "This decision was placed just after a release, as a change from the gap you were working on."
  expect why_this_case(Case { number: 1, question: close_call(), reason: :survey })
    == "This decision was placed near the close, too early for that day's release."
}

test "a decision before the close isn't said to be placed after it" {
  question = Question { ..close_call(), decision: at("2019-05-30", 15, 55) }
  expect occasion(question.decision) == "before the close"
  expect why_this_case(Case { number: 1, question, reason: :survey })
    == "This decision was placed near the close, too early for that day's release."
}

// Whether a clause is true of an analyst, who had the profile `then` when a case in this gap was
// dealt. Each speaks of that time, so no later answer can make it false. One that isn't listed here
// counts as false, so that new wording has to be judged too.
fn is_true(clause: Str, gap: Habit, then: Profile) -> Bool {
  match clause.split(' ').list() {
    ["since", "you", "had", count, .., "when", "it", "was", "dealt."] =>
      count == "{then.tally(gap).open_slips}"
    [.., "the", "gap", "you", "were", "working", "on."] =>
      then.worst_habit() is some(it) and it != gap
    else => then.checks_left()
      .any(check => clause == "for the {check.title} check which you had yet to pass.")
  }
}

type Play = rightly | final_revision | another_period | nothing | careless_audit

test "what a verdict says of my progress is true as it's given, and at any later time" (
  plays: List<Play>,
  has_cleared_gaps: Bool,
  seed: u32,
) {
  var drill = after_right_answers(if has_cleared_gaps { 12 } else { 0 })
  var answered = List<(Case, Profile)>(), then = copy drill.profile
  for turn, play in plays {
    case = copy drill.case
    (question, asked) = (case.question, case.question.asked)
    pick: Int? = match play {
      :rightly => question.answer()
      :final_revision => question.timeline.value(Version { period: asked, stage: :final })
      :another_period => question.timeline.value(Version { period: (asked + 1) % 2, stage: :first })
      :nothing => none
      :careless_audit => {
        drill.deal_audit(Int(seed) + turn)
        if drill.can_audit() { hand_in(edit drill, [RowChoice.keep; 6], :sound) }
        question.answer()
      }
    }

    drill.answer(case, pick)
    answered.push((case, then))
    for (past, at_dealing) in answered {
      gap = past.question.gap
      said = why_this_case(past)
      rest = said.strip_prefix("This decision was placed {gap.gap_name}") else panic("wrong gap")
      expect rest == "." or is_true(rest.replace(",", "").trim(), gap, at_dealing)
    }

    drill.advance(Int(seed) + turn)
    then = drill.profile
  }
}
