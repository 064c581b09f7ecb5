// What to do in place of each habit and each shortcut. A verdict, Your habits and an audit's result
// all give the same advice.
import ../rules/checks { Check }
import ../rules/habits { Habit }

pub table advice(habit: Habit) -> Str {
  :period_end     => "A period has to be counted before it's reported. Go by the release time, never by the day it ends."
  :final_revision => "A database shows today's corrected number. Use the one that was out at the time."
  :after_close    => "The same date isn't enough. Compare the times, and on the same clock."
  :overcaution    => "A number is fair to use as soon as it's out. Ignoring it tests a slower strategy than yours."
}

pub table check_advice(check: Check) -> Str {
  :vendor_clock    => "Move the printed times to the exchange's clock before you compare them with the decision."
  :same_minute     => "Leave out a release from the decision's own minute, and use only what came before it."
  :evening_release => "Use a release from 16:00 or later whenever the decision comes after it, even that evening."
  :right_period    => "Keep to the requested period's records, even when another period has a newer one."
}
