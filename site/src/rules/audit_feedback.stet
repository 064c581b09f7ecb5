// What the page says about an audit, and about becoming an auditor.
import ./methods { Method }
import ./profile { Profile }
import ./rank { Rank }
import ./report { Draft }

pub fn when_audits_open(profile: Profile) -> Text {
  needed = Rank.senior.right_needed - profile.right
  "Audits open at the senior's rank. You need "
    + "{needed.with_noun("more right answer", "more right answers")} in the drill."
}

pub table method_summary(method: Method) -> Str {
  :sound           => "Used the requested period's latest version from before each decision."
  :period_end      => "Took a figure as known once its period had ended."
  :final_revision  => "Used the final revision, whenever it came out."
  :after_close     => "Used any release from the decision's day, even one from later on."
  :overcaution     => "Passed over any release from the last seven days."
  :vendor_clock    => "Took the printed times as the exchange's."
  :same_minute     => "Used a release from the decision's own minute."
  :evening_release => "Passed over a release from 16:00 or later on the decision's day."
  :right_period    => "Took the newest record that was out, of any period."
}

pub fn what_is_missing(draft: Draft) -> Text {
  var missing = draft.rows_left().map(index => "row {index + 1}")
  if draft.named is none { missing.push("the method") }
  if missing.is_empty() { return "All seven choices are made." }
  "Still to choose: {in_a_sentence(missing)}."
}

// As in "a, b and c".
fn in_a_sentence(items: [Text]) -> Text {
  if items.size < 2 { return items.join("") }
  "{items[..items.size - 1].join(", ")} and {items[items.size - 1]}"
}
