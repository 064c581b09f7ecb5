import ../rules/drill { Attempt }
import ../wording/advice { advice, check_advice }
import ../wording/verdicts { headline, right_answer, source_of_mistake, stamp_for, why_this_case }

// The children are the card's buttons.
pub view VerdictCard(attempt: Attempt, children: view()) {
  verdict = attempt.verdict()

  <section class="verdict" class.right={verdict == :right}>
    <div role="status">
      <header id="headline">
        <h3>{headline(attempt)}</h3>
        <span class="stamp">{stamp_for(verdict)}</span>
      </header>
      if source_of_mistake(attempt) is some(source) { <p>{source}</p> }
      <p>{right_answer(attempt.case.question)}</p>
      if verdict is :slip(habit) { <p class="advice">{advice(habit)}</p> }
      for check in attempt.missed_checks() {
        <p class="missed-check">
          <b>"That pick misses the {check.title} check. "</b> {check_advice(check)}
        </p>
      }
    </div>
    <footer>
      <small>{why_this_case(attempt.case)}</small>
      children()
    </footer>
  </section>
}
