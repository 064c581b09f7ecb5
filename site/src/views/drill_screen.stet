import icons { Icon }
import widgets/shortcuts
import ../keys
import ../rules/calendar { clock_time, long_date }
import ../rules/drill { Case }
import ../rules/feedback { occasion }
import ../rules/metrics { period_name }
import ../session
import ./records { Records }
import ./time_machine { TimeMachine }
import ./tracker { Milestone, Tracker }
import ./verdict { VerdictCard }

var listener = shortcuts.Listener()

pub view DrillScreen() {
  live case = session.drill.case
  live attempt = session.drill.attempt()

  <div class="case" key={@case.number}>
    <Prompt case={@case}/>
    <Records question={@case.question} attempt={@attempt} on.pick={answer(@case, value)}/>
    <div class="outcome">
      if @attempt is some(attempt) {
        <VerdictCard attempt={attempt}>
          <button id="next" class="primary" aria-keyshortcuts="n" on.click={next_case()}>
            "Next case" <Icon name={icons.arrow_right}/>
          </button>
        </VerdictCard>
        <Milestone profile={session.drill.profile} question={@case.question}/>
      } else {
        <Briefing case={@case}/>
      }
      <TimeMachine question={@case.question} attempt={@attempt}/>
    </div>
    <Tracker profile={session.drill.profile}/>
  </div>
}

pub fn press(key: KeyEvent) {
  move = @listener.press(key, keys.commands(session.drill)) else return
  match move {
    :pick(pick) => answer(session.drill.case, pick)
    :next_case => next_case()
  }
}

// Moving the focus also brings the verdict into sight on a phone.
fn answer(seen: Case, pick: Int?) {
  session.answer(seen, pick)
  Window.focus("next")
}

fn next_case() {
  session.advance()
  Window.focus("question")
}

pub view Prompt(case: Case) {
  question = case.question

  <header class="prompt">
    <hgroup>
      <p class="eyebrow">"Case {case.number} · {question.publisher}"</p>
      <h2 id="question" tabindex="-1">
        "What was known of " <mark>{period_name(question.period())}</mark>
        " {question.metric.label}?"
      </h2>
    </hgroup>
    <p class="decision">
      <span class="eyebrow">"Your backtest decides {occasion(question.decision)}"</span>
      <strong>"{long_date(question.decision.day)}, {clock_time(question.decision.minute)}"</strong>
    </p>
  </header>
}

view Briefing(case: Case) {
  rank = case.question.rank

  <section class="briefing" class.opening={case.number == 1}>
    <h3>"A backtest that peeks is worthless."</h3>
    <p>
      "These invented figures came out late and were revised. Pick the latest version for the "
      "requested period that was released " <em>"before"</em>
      " the decision, or say that there was none."
    </p>
    <p class="muted"><b>"{rank.title} desk. "</b> {rank.challenge()}</p>
  </section>
}
