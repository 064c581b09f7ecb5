// The drill's keyboard shortcuts.
import widgets/shortcuts { Command }
import ./rules/drill { Drill }
import ./rules/feedback { show_pick }

pub type Move = pick(Int?) | next_case

// The records are numbered from the top, and 0 stands for nothing.
pub fn commands(drill: Drill) -> List<Command<Move>> {
  if drill.is_answered() {
    return [Command { id: Move.next_case, label: "Next case", keys: "n" }]
  }

  question = drill.case.question
  picks: List<Int?> =
    [none] + question.records().map(record => some(question.timeline.value(record)))
  List.filled_by(picks.size, digit => Command {
    id: Move.pick(picks[digit]),
    label: show_pick(question, picks[digit]),
    keys: "{digit}",
  })
}
