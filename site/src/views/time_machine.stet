import ../rules/drill { Attempt }
import ../rules/feedback { picked_version }
import ../rules/question { Question }
import ./lanes { Lanes }

pub view TimeMachine(question: Question, attempt: Attempt?) {
  <section class="panel" aria-label="Timeline">
    <header><h3>"Timeline"</h3></header>
    if attempt is some(made) {
      mistake = if made.verdict() == :right { none } else { picked_version(made) }
      <Lanes question={question} moment={question.decision} mistake={mistake}/>
    } else {
      <Lanes question={question} moment={none} mistake={none}/>
    }
  </section>
}
