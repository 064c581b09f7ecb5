// A small diagram of a habit's gap, with a decision inside it.
import ../rules/habits { Habit }

table edges(habit: Habit) -> (Str, Str) {
  :period_end     => ("Period ends", "First release")
  :final_revision => ("Release", "Revision")
  :after_close    => ("16:00 close", "16:05 release")
  :overcaution    => ("Release", "A week on")
}

pub view GapSketch(habit: Habit) {
  (start, end) = edges(habit)

  // A trade at the close is made at the very start of its gap.
  decision = if habit == :after_close { 50 } else { 120 }

  <svg viewBox="0 0 240 74" role="img" aria-label="A decision {habit.gap_name}">
    <rect x="50" y="28" width="140" height="20"/>
    <path d="M0 48H240"/>
    <path class="decision" d="M{decision} 16V48"/>
    <circle cx="50" cy="48" r="4"/>
    <circle cx="190" cy="48" r="4"/>
    <text class="decision" x={decision} y="11">"Decision"</text>
    <text x="50" y="67">{start}</text>
    <text x="190" y="67">{end}</text>
  </svg>
}
