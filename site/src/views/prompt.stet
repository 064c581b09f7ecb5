// A case's question, and the moment of its decision.
import ../rules/calendar { clock_time, long_date }
import ../rules/drill { Case }
import ../rules/metrics { period_name }
import ../wording/cases { occasion }

pub view Prompt(case: Case) {
  question = case.question

  <header class="prompt">
    <hgroup>
      <p class="eyebrow">"Case {case.number} · {question.publisher}"</p>
      <h2 id="question" tabindex="-1">
        "What was known of " <mark>{period_name(question.period())}</mark>
        " {question.metric.label}?"
      </h2>
    </hgroup>
    <p class="decision">
      <span class="eyebrow">"Your backtest decides {occasion(question.decision)}"</span>
      <strong>"{long_date(question.decision.day)}, {clock_time(question.decision.minute)}"</strong>
    </p>
  </header>
}
