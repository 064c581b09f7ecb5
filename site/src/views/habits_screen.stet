// Your habits: what the drill has recognized in an analyst's answers.
import widgets/dialog
import ../rules/checks { Check, Mark }
import ../rules/feedback { advice, check_advice, what_is_left }
import ../rules/habits { Habit }
import ../rules/profile { Profile, Tally }
import ../session
import ../wording/lists { some_of_four }
import ./audit_history { AuditHistory }
import ./gap_sketch { GapSketch }
import ./history { History }
import ./tracker { CheckMark, Run }

pub view HabitsScreen(on.drill) {
  live profile = session.drill.profile

  action start_over() {
    skip if running

    detail = "Your answers, your audits, your rank and what the drill has learned about you will be erased."
    if await dialog.confirm("Start over?", detail: detail, accept: "Erase", is_destructive: true) {
      session.start_over()
      await on.drill()
    }
  }

  (title, explanation) = summary(@profile)

  <div class="screen">
    <header>
      <hgroup>
        <p class="eyebrow">
          "{@profile.rank().title} · {@profile.right} of {@profile.answered} right"
        </p>
        <h2>{title}</h2>
        <p>{explanation}</p>
      </hgroup>
      <div class="row">
        if @profile.answered > 0 {
          <button class="ghost" on.click={start_over()}>"Start over"</button>
        }
        <button class="primary" on.click={on.drill()}>"Go to the drill"</button>
      </div>
    </header>
    if not @profile.is_signed_off() { <p class="left">{what_is_left(@profile)}</p> }
    <div class="cards">
      for habit in Habit.all { <HabitCard habit={habit} tally={@profile.tally(habit)}/> }
      for check in Check.all { <CheckCard check={check} mark={@profile.mark(check)}/> }
    </div>
    <AuditHistory drill={session.drill}/>
    <History attempts={session.drill.attempts}/>
  </div>
}

fn summary(profile: Profile) -> (Text, Text) {
  if profile.answered == 0 {
    return (
      "Nothing is known about you yet.",
      "Each wrong pick points to its source, so a few cases will show which of these habits you have.",
    )
  }

  if profile.is_signed_off() {
    return ("You're signed off.", "You've cleared all four gaps and passed all four checks.")
  }

  worst = profile.worst_habit() else return summary_without_slips(profile)
  title = if profile.tally(worst).standing() == :blind_spot {
    "Your blind spot"
  } else {
    "One slip to watch"
  }

  (
    "{title}: {worst.title.lower_ascii()}.",
    "New timelines will keep putting the decision {worst.gap_name}.",
  )
}

fn summary_without_slips(profile: Profile) -> (Text, Text) {
  missed = Check.all.filter(check => profile.mark(check) == :missed)
  if not missed.is_empty() {
    return (
      "You missed {some_of_four(missed.map(check => check.title), "check")}.",
      missed.map(check_advice).join(" "),
    )
  }

  plan = if profile.has_cleared_gaps() {
    "You've cleared all four gaps, but a sign-off needs all four checks too."
  } else {
    "The drill will go on trying all four gaps until you've cleared them."
  }

  ("No habit stands against you.", plan)
}

view HabitCard(habit: Habit, tally: Tally) {
  <section class="habit panel" class.open={tally.open_slips > 0}>
    <header><h3>{habit.title}</h3> <Run tally={tally}/></header>
    <GapSketch habit={habit}/>
    <p>{advice(habit)}</p>
    <dl>
      <div><dt>"Slips"</dt><dd>"{tally.slips}"</dd></div>
      <div><dt>"Right in this gap"</dt><dd>"{tally.passed} of {tally.seen}"</dd></div>
    </dl>
  </section>
}

view CheckCard(check: Check, mark: Mark) {
  <section class="check panel" class.open={mark == :missed}>
    <header><h3>"{check.title} check"</h3> <CheckMark mark={mark}/></header>
    <p>{check_advice(check)}</p>
  </section>
}
