// What's said around a case: beside its decision, above its records and under its timeline.
import ../rules/calendar { Stamp, market_close, market_open }
import ../rules/metrics { period_name }
import ../rules/question { Question }
import ./picks { show_pick }

pub fn occasion(decision: Stamp) -> Str {
  if decision.minute == market_open { return "at the open" }
  if decision.minute == market_close { return "at the close" }
  if decision.minute < market_close { "before the close" } else { "after the close" }
}

pub fn clock_note(question: Question) -> Text {
  if question.vendor_offset == 0 { return "Release times are on the exchange's clock." }
  side = if question.vendor_offset < 0 { "behind" } else { "ahead of" }
  hours = question.vendor_offset.abs().with_noun("hour", "hours")
  "This vendor's clock is {hours} {side} the exchange's."
}

pub fn state_at(question: Question, moment: Stamp) -> Text {
  name = period_name(question.period())
  known = question.known_at(moment) else return "{moment.label()}: nothing is out for {name}."
  "{moment.label()}: {name} stands at {show_pick(question, question.timeline.value(known))}."
}
