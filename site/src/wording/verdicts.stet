// What a verdict says of an answer. An audit's result traces its values in the same words. Times
// are on the exchange's clock unless it says otherwise.
import ../rules/calendar { Stamp, clock_time, market_close, time_between }
import ../rules/drill { Attempt, Case }
import ../rules/metrics { period_name }
import ../rules/question { Question, Verdict }
import ../rules/timeline { Stage, Version }
import ./picks { show_pick }

fn picked_version(attempt: Attempt) -> Version? {
  attempt.case.question.timeline.source_of(try attempt.pick)
}

fn picked_release(attempt: Attempt) -> Stamp? {
  attempt.case.question.timeline.released(try picked_version(attempt))
}

pub fn headline(attempt: Attempt) -> Str {
  // A pick is said to be from after the close exactly when it's from after 16:00 that same day.
  spec question = attempt.case.question
  claim (result == "You used a release from after the close.") == any stage: Stage {
    released = question.period().released(stage)
    attempt.pick == question.value_of(stage)
      and not released.is_before(question.decision)
      and released.day == question.decision.day
      and released.minute > 16 * 60
  }

  match attempt.verdict() {
    :right => "That's what was known."
    :wrong_period => "That's another period's figure."
    :slip(:period_end) => "You went by the period's end."
    :slip(:after_close) => if picked_release(attempt)?.minute == market_close {
      "You used a release that came right at the close."
    } else {
      "You used a release from after the close."
    }
    :slip(:overcaution) => "You passed over a release that was out."
    :slip(:final_revision) => if picked_version(attempt)?.stage == :final {
      "You used the final revision."
    } else {
      "You used a revision that wasn't out yet."
    }
  }
}

pub table stamp_for(verdict: Verdict) -> Str {
  :right              => "Clean"
  :wrong_period       => "Misread"
  :slip(:overcaution) => "Stale"
  :slip(_)            => "Look-ahead"
}

// A verdict in a word or two, for the list of past cases.
pub fn finding(verdict: Verdict) -> Str {
  match verdict {
    :right => "Clean"
    :slip(habit) => habit.title
    :wrong_period => "Wrong period"
  }
}

// Where a wrong value came from.
pub fn source_of_mistake(attempt: Attempt) -> Text? {
  if attempt.verdict() == :right { return none }
  describe(attempt.case.question, try picked_version(attempt))
}

// `whose` goes before "decision", which in an audit isn't the analyst's own.
pub fn right_answer(question: Question, whose: Str = "your") -> Text {
  known = question.known_at(question.decision) else {
    first = question.period().first
    return "Nothing had been published for {period_name(question.period())}. Its first release "
      + "came on {release_time(question, first)}, {relative_to(question.decision, first, whose)}."
  }

  "The answer is {show_pick(question, question.answer())}, the {known.stage.label.lower_ascii()}. "
    + "It came out {relative_to(question.decision, question.timeline.released(known), whose)}."
}

pub fn describe(question: Question, version: Version, whose: Str = "your") -> Text {
  timeline = question.timeline
  released = timeline.released(version)
  period = period_name(timeline.periods[version.period])
  "{show_pick(question, timeline.value(version))} is the {version.stage.label.lower_ascii()} for "
    + "{period}. It came out on {release_time(question, released)}, "
    + "{relative_to(question.decision, released, whose)}."
}

// A vendor's own stamp is given too, or the sentence would seem to contradict the records.
fn release_time(question: Question, released: Stamp) -> Text {
  if question.vendor_offset == 0 { return released.label() }
  stamped = clock_time(question.on_vendor_clock(released).minute)
  "{released.label()} ({stamped} on the vendor's clock)"
}

fn relative_to(decision: Stamp, released: Stamp, whose: Str = "your") -> Text {
  if released == decision {
    return "in the very minute of {whose} decision, which isn't before it"
  }

  side = if released.is_before(decision) { "before" } else { "after" }
  "{time_between(released, decision)} {side} {whose} decision"
}

// This is only shown afterward, since it would give the answer away. The analyst's progress has
// moved on by then, so it speaks of the past.
pub fn why_this_case(case: Case) -> Text {
  placed = "This decision was placed {case.question.gap.gap_name}"
  match case.reason {
    :aimed(slips) =>
      "{placed}, since you had {slips.with_noun("slip", "slips")} of that kind to clear "
        + "when it was dealt."
    :mixed_in => "{placed}, as a change from the gap you were working on."
    :survey => "{placed}."
    :check(check) => "{placed}, for the {check.title} check, which you had yet to pass."
  }
}
