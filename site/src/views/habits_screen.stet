// Your habits: what the drill has recognized in an analyst's answers.
import widgets/dialog
import ../rules/checks { Check, Mark }
import ../rules/habits { Habit }
import ../rules/profile { Tally }
import ../session
import ../wording/advice { advice, check_advice }
import ../wording/progress { summary, what_is_left }
import ./audit_history { AuditHistory }
import ./gap_sketch { GapSketch }
import ./history { History }
import ./tracker { CheckMark, Run }

pub view HabitsScreen(on.drill) {
  live profile = session.drill.profile

  action start_over() {
    skip if running

    detail = "Your answers, your audits, your rank and what the drill has learned about you will be erased."
    if await dialog.confirm("Start over?", detail: detail, accept: "Erase", is_destructive: true) {
      session.start_over()
      await on.drill()
    }
  }

  lead = summary(@profile)

  <div class="screen">
    <header>
      <hgroup>
        <p class="eyebrow">
          "{@profile.rank().title} · {@profile.right} of {@profile.answered} right"
        </p>
        <h2>{lead.title}</h2>
        <p>{lead.detail}</p>
      </hgroup>
      <div class="row">
        if @profile.answered > 0 {
          <button class="ghost" on.click={start_over()}>"Start over"</button>
        }
        <button class="primary" on.click={on.drill()}>"Go to the drill"</button>
      </div>
    </header>
    if not @profile.is_signed_off() { <p class="left">{what_is_left(@profile)}</p> }
    <div class="cards">
      for habit in Habit.all { <HabitCard habit={habit} tally={@profile.tally(habit)}/> }
      for check in Check.all { <CheckCard check={check} mark={@profile.mark(check)}/> }
    </div>
    <AuditHistory drill={session.drill}/>
    <History attempts={session.drill.attempts}/>
  </div>
}

view HabitCard(habit: Habit, tally: Tally) {
  <section class="habit panel" class.open={tally.open_slips > 0}>
    <header><h3>{habit.title}</h3> <Run tally={tally}/></header>
    <GapSketch habit={habit}/>
    <p>{advice(habit)}</p>
    <dl>
      <div><dt>"Slips"</dt><dd>"{tally.slips}"</dd></div>
      <div><dt>"Right in this gap"</dt><dd>"{tally.passed} of {tally.seen}"</dd></div>
    </dl>
  </section>
}

view CheckCard(check: Check, mark: Mark) {
  <section class="check panel" class.open={mark == :missed}>
    <header><h3>"{check.title} check"</h3> <CheckMark mark={mark}/></header>
    <p>{check_advice(check)}</p>
  </section>
}
