import icons { Icon }
import widgets/shortcuts
import ../keys
import ../rules/drill { Case }
import ../session
import ../wording/progress { challenge }
import ./prompt { Prompt }
import ./records { Records }
import ./time_machine { TimeMachine }
import ./tracker { Milestone, Tracker }
import ./verdict { VerdictCard }

var listener = shortcuts.Listener()

pub view DrillScreen() {
  live case = session.drill.case
  live attempt = session.drill.attempt()

  // The key is the whole case, since a drill that's started over uses the same numbers again.
  <div class="case" class.unanswered={@attempt is none} key={@case}>
    <Prompt case={@case}/>
    <Records question={@case.question} attempt={@attempt} on.pick={answer(@case, value)}/>
    <div class="outcome">
      if @attempt is some(attempt) {
        <VerdictCard attempt={attempt}>
          <button id="next" class="primary" aria-keyshortcuts="n" on.click={next_case()}>
            "Next case" <Icon name={icons.arrow_right}/>
          </button>
        </VerdictCard>
        <Milestone profile={session.drill.profile} question={@case.question}/>
      } else {
        <Briefing case={@case}/>
      }
      <TimeMachine question={@case.question} attempt={@attempt}/>
    </div>
    <Tracker profile={session.drill.profile}/>
  </div>
}

pub fn press(key: KeyEvent) {
  move = @listener.press(key, keys.commands(session.drill)) else return
  match move {
    :pick(pick) => answer(session.drill.case, pick)
    :next_case => next_case()
  }
}

// The headline is scrolled to last, so that it wins on a screen that's too short for both.
fn answer(seen: Case, pick: Int?) {
  session.answer(seen, pick)
  Window.focus("next")
  Window.scroll_into_view("next")
  Window.scroll_into_view("headline")
}

fn next_case() {
  session.advance()
  Window.focus("question")
}

view Briefing(case: Case) {
  rank = case.question.rank

  <section class="briefing" class.opening={case.number == 1}>
    <h3>"A backtest that peeks is worthless."</h3>
    <p>
      "These invented figures came out late and were revised. Pick the latest version for the "
      "requested period that was released " <em>"before"</em>
      " the decision, or say that there was none."
    </p>
    <p class="muted"><b>"{rank.title} desk. "</b> {challenge(rank)}</p>
  </section>
}
