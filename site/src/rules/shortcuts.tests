// The four shortcuts, as an analyst would take them: by reading down the vendor's records.
import ./question { Question }

pub type Shortcut = printed_times | own_minute | no_evenings | any_period

pub fn Shortcut.pick(self, question: Question) -> Int? {
  decision = question.decision.day * 24 * 60 + question.decision.minute
  close = question.decision.day * 24 * 60 + 16 * 60
  var used = List<(Int, Bool, Int, Int)>()
  for record in question.records() {
    stamp = question.on_vendor_clock(question.timeline.released(record))
    printed = stamp.day * 24 * 60 + stamp.minute
    released = printed - 60 * question.vendor_offset
    is_asked = record.period == question.asked
    is_used = match self {
      :printed_times => is_asked and printed < decision
      :own_minute => is_asked and released <= decision
      :no_evenings => is_asked and released < min(decision, close)
      :any_period => released < decision
    }

    if is_used {
      used.push((released, is_asked, -record.period, question.timeline.value(record)))
    }
  }

  // Of two records from the same minute, they take the requested period's, or else the earlier's.
  used.max()?.3
}
