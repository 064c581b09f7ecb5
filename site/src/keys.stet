// The keys that answer a case and move on.
import widgets/shortcuts { Command }
import ./rules/drill { Drill }
import ./wording/picks { show_pick }

pub type Move = pick(Int?) | next_case

// The records are numbered from the top, and 0 stands for nothing.
pub fn commands(drill: Drill) -> List<Command<Move>> {
  spec rows = drill.case.question.records()
  claim result.size == if drill.is_answered() { 1 } else { rows.size + 1 }
  claim if drill.is_answered() { result[0].id == :next_case and result[0].keys == "n" }
  claim if not drill.is_answered() { result[0].id == :pick(none) and result[0].keys == "0" }

  // A digit picks the value in its own row, however the rows are ordered.
  claim every row in 0..rows.size {
    if not drill.is_answered() {
      result[row + 1].keys == "{row + 1}"
        and result[row + 1].id == :pick(drill.case.question.timeline.value(rows[row]))
    }
  }

  if drill.is_answered() {
    return [Command { id: Move.next_case, label: "Next case", keys: "n" }]
  }

  question = drill.case.question
  picks = question.picks()
  List.filled_by(picks.size, digit => {
    pick = if digit == 0 { none } else { picks[digit - 1] }
    Command { id: Move.pick(pick), label: show_pick(question, pick), keys: "{digit}" }
  })
}
