// What the page says about an audit.
import ../rules/audit { RowIndex, row_count }
import ../rules/checks { Check }
import ../rules/habits { Habit }
import ../rules/methods { Method }
import ../rules/report { Draft, Report }
import ./advice { advice, check_advice }
import ./lists { in_a_sentence, some_of_four }
import ./verdicts { describe, right_answer }

pub table method_summary(method: Method) -> Str {
  :sound           => "Used the requested period's latest version from before each decision."
  :period_end      => "Took a figure as known once its period had ended."
  :final_revision  => "Used the final revision, whenever it came out."
  :after_close     => "Used any release from the decision's day, even one from later on."
  :overcaution     => "Passed over any release from the last seven days."
  :vendor_clock    => "Took the printed times as the exchange's."
  :same_minute     => "Used a release from the decision's own minute."
  :evening_release => "Passed over a release from 16:00 or later on the decision's day."
  :right_period    => "Took the newest record that was out, of any period."
}

pub fn what_is_missing(draft: Draft) -> Text {
  var missing = draft.rows_left().map(index => "row {index + 1}")
  if draft.named is none { missing.push("the method") }
  if missing.is_empty() { return "All seven choices are made." }
  "Still to choose: {in_a_sentence(missing)}."
}

pub fn score(report: Report) -> Text {
  right = report.verdicts().count(verdict => verdict == :right)
  named = if report.named == report.audit.method {
    "you named the right method"
  } else {
    "the method you named, {report.named.title()}, was wrong"
  }

  "You had {right} of {row_count} values right, and {named}."
}

pub fn how_to_fix(method: Method) -> Str? {
  match try method.flaw() {
    :habit(habit) => advice(habit)
    :shortcut(check) => check_advice(check)
  }
}

pub fn what_it_counted_for(report: Report) -> Text {
  verdicts = report.verdicts()
  var costs =
    Habit.all.filter(habit => verdicts.has(:slip(habit))).map(habit => "one “{habit.title}” slip")
  missed = Check.all.filter(check => report.misses(check)).map(check => check.title)
  if not missed.is_empty() { costs.push("a miss of {some_of_four(missed, "check")}") }
  if costs.is_empty() { return "Your values changed no habit or check." }
  "Your values counted as {in_a_sentence(costs)}."
}

// Where each wrong value in a row came from, and then what was known.
pub fn trace_row(report: Report, index: RowIndex) -> List<Text> {
  question = report.audit.sheet.question(index)
  (used, pick) = (report.audit.used(index), report.pick(index))
  picks: List<Int?> = if used == pick { [used] } else { [used, pick] }
  var lines = question.wrong_versions(picks).map(version => describe(question, version, "the"))
  if picks.has(none) and question.known_at(question.decision) is some(known) {
    lines.push("Using nothing passes over a release. {describe(question, known, "the")}")
  } else {
    lines.push(right_answer(question, whose: "the"))
  }

  lines
}
