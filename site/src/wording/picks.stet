// How a pick is written, wherever a case or an audit shows it.
import ../rules/metrics { values_that_differ_look_different }
import ../rules/question { Question }

pub fn show_pick(question: Question, pick: Int?) -> Text {
  question.metric.unit.show(pick else return "Nothing", question.timeline.all_values())
}

// No two picks in a case or an audit are written the same, so a wrong one never looks right.
pub proof fn picks_that_differ_look_different(question: Question, one: Int?, other: Int?) {
  require one != other and question.offers(one) and question.offers(other)
  claim show_pick(question, one) != show_pick(question, other)

  if one is some(first) and other is some(second) {
    values_that_differ_look_different(
      question.metric.unit,
      question.timeline.all_values(),
      first,
      second,
    )
  }
}

// A timeline like those that are invented has no tenths on it.
pub proof fn whole_millions_are_written_whole(question: Question, value: Int) {
  require question.metric == :revenue and question.timeline.is_in_steps_of(10)
  require question.offers(value) and value >= 0
  claim show_pick(question, value) == "${value / 10}m"
}
