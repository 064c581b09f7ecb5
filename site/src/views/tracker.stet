// How far an analyst has come: their rank, their run in each gap, and their mark in each check.
import icons { Icon }
import ../rules/checks { Check, Mark }
import ../rules/feedback { what_is_left }
import ../rules/habits { Habit }
import ../rules/profile { Profile, Standing, Tally, run_to_clear }
import ../rules/question { Question }

pub view Tracker(profile: Profile) {
  <section class="tracker" aria-label="Progress">
    <h3 class="eyebrow">"Gaps"</h3>
    <ul>
      for habit in Habit.all {
        <li><b>{habit.title}</b> <Run tally={profile.tally(habit)}/></li>
      }
    </ul>
    <h3 class="eyebrow">"Checks"</h3>
    <ul class="checks">
      for check in Check.all {
        <li><b>{check.title}</b> <CheckMark mark={profile.mark(check)}/></li>
      }
    </ul>
    <p>{next_goal(profile)}</p>
  </section>
}

fn next_goal(profile: Profile) -> Text {
  goal = what_is_left(profile)
  if profile.is_signed_off() { return "{goal} One slip will open a gap again." }
  next = profile.rank().next() else return goal
  needed = (next.right_needed - profile.right).with_noun("right answer", "right answers")
  "{goal} {next.title} is {needed} away."
}

pub view Run(tally: Tally) {
  standing = tally.standing()

  <span class="run {standing.name}">
    <span class="pips" role="img" aria-label="{tally.progress()} of {run_to_clear} in a row">
      for pip in 0..run_to_clear { <span class.filled={pip < tally.progress()}></span> }
    </span>
    {standing_label(standing)}
  </span>
}

table standing_label(standing: Standing) -> Str {
  :untested   => "Untested"
  :on_track   => "Under way"
  :slipped    => "One slip"
  :blind_spot => "Blind spot"
  :cleared    => "Cleared"
}

pub view CheckMark(mark: Mark) {
  <span class="check-mark {mark.name}">
    match mark {
      :untested => { <Icon name={icons.square}/> "Untested" }
      :passed => { <Icon name={icons.square_check}/> "Passed" }
      :missed => { <Icon name={icons.square_x}/> "Missed" }
    }
  </span>
}

// Says so if the answer that was just given to `question` earned something.
pub view Milestone(profile: Profile, question: Question) {
  if profile.rank() != question.rank {
    <p class="milestone">
      <Icon name={icons.trending_up}/>
      <span><b>"Promoted: {profile.rank().title}. "</b> {profile.rank().challenge()}</span>
    </p>
  } else if profile.is_signed_off() {
    <p class="milestone">
      <Icon name={icons.award}/>
      <span>
        <b>"Signed off. "</b>
        "You've cleared all four gaps and passed all four checks. Carry on for as long as you like."
      </span>
    </p>
  }
}
