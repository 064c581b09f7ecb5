// How far an analyst has come: their rank, their run in each gap, and their mark in each check.
import icons { Icon }
import ../rules/checks { Check, Mark }
import ../rules/habits { Habit }
import ../rules/profile { Profile, Tally, run_to_clear }
import ../rules/question { Question }
import ../wording/progress { Notice, mark_label, next_goal, promotion_to, sign_off, standing_label }

pub view Tracker(profile: Profile) {
  <section class="tracker" aria-label="Progress">
    <h3 class="eyebrow">"Gaps"</h3>
    <ul>
      for habit in Habit.all {
        <li><b>{habit.title}</b> <Run tally={profile.tally(habit)}/></li>
      }
    </ul>
    <h3 class="eyebrow">"Checks"</h3>
    <ul class="checks">
      for check in Check.all {
        <li><b>{check.title}</b> <CheckMark mark={profile.mark(check)}/></li>
      }
    </ul>
    <p>{next_goal(profile)}</p>
  </section>
}

pub view Run(tally: Tally) {
  standing = tally.standing()

  <span class="run {standing.name}">
    <span class="pips" role="img" aria-label="{tally.progress()} of {run_to_clear} in a row">
      for pip in 0..run_to_clear { <span class.filled={pip < tally.progress()}></span> }
    </span>
    {standing_label(standing)}
  </span>
}

pub view CheckMark(mark: Mark) {
  <span class="check-mark {mark.name}">
    match mark {
      :untested => <Icon name={icons.square}/>
      :passed => <Icon name={icons.square_check}/>
      :missed => <Icon name={icons.square_x}/>
    }
    {mark_label(mark)}
  </span>
}

// Says so if the answer that was just given to `question` earned something.
pub view Milestone(profile: Profile, question: Question) {
  if profile.rank() != question.rank {
    <Banner notice={promotion_to(profile.rank())}><Icon name={icons.trending_up}/></Banner>
  } else if profile.is_signed_off() {
    <Banner notice={sign_off()}><Icon name={icons.award}/></Banner>
  }
}

// The child is its icon.
view Banner(notice: Notice, children: view()) {
  <p class="milestone">children() <span><b>"{notice.title} "</b> {notice.detail}</span></p>
}
