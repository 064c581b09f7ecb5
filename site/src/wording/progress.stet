// What the page says of an analyst's progress: their rank, their gaps and checks, the sign-off, and
// becoming an auditor.
import ../rules/checks { Check, Mark }
import ../rules/drill { Drill }
import ../rules/profile { Profile, Standing, run_to_clear }
import ../rules/rank { Rank }
import ./advice { check_advice }
import ./lists { some_of_four }

pub data Notice { title: Text, detail: Text }

const all_done = "You've cleared all four gaps and passed all four checks."

pub table challenge(rank: Rank) -> Str {
  :trainee => "The records are tidy, and cover two periods."
  :analyst => "The records cover three periods, mixed in the order they came out."
  :senior  => "The records are in no order, and the vendor may keep another clock."
}

pub fn promotion_to(rank: Rank) -> Notice {
  Notice { title: "Promoted: {rank.title}.", detail: challenge(rank) }
}

pub fn sign_off() -> Notice {
  Notice { title: "Signed off.", detail: "{all_done} Carry on for as long as you like." }
}

pub table standing_label(standing: Standing) -> Str {
  :untested   => "Untested"
  :on_track   => "Under way"
  :slipped    => "One slip"
  :blind_spot => "Blind spot"
  :cleared    => "Cleared"
}

pub table mark_label(mark: Mark) -> Str {
  :untested => "Untested"
  :passed   => "Passed"
  :missed   => "Missed"
}

pub fn what_is_left(profile: Profile) -> Text {
  if profile.is_signed_off() { return "Every gap is cleared, and every check is passed." }

  var steps = List<Text>()
  gaps = profile.gaps_left().map(habit => habit.title)
  if not gaps.is_empty() {
    steps.push("get {run_to_clear} in a row right in {some_of_four(gaps, "gap")}")
  }

  checks = profile.checks_left().map(check => check.title)
  if not checks.is_empty() { steps.push("pass {some_of_four(checks, "check")}") }
  "What's left for a sign-off: {steps.join(", and ")}."
}

pub fn next_goal(profile: Profile) -> Text {
  goal = what_is_left(profile)
  if profile.is_signed_off() { return "{goal} One slip will open a gap again." }
  next = profile.rank().next() else return goal
  needed = (next.right_needed - profile.right).with_noun("right answer", "right answers")
  "{goal} {next.title} is {needed} away."
}

// What Your habits leads with.
pub fn summary(profile: Profile) -> Notice {
  if profile.answered == 0 {
    return Notice {
      title: "Nothing is known about you yet.",
      detail: "Each wrong pick points to its source, so a few cases will show which of these habits you have.",
    }
  }

  if profile.is_signed_off() {
    return Notice { title: "You're signed off.", detail: all_done }
  }

  worst = profile.worst_habit() else return summary_without_slips(profile)
  warning = if profile.tally(worst).standing() == :blind_spot {
    "Your blind spot"
  } else {
    "One slip to watch"
  }

  Notice {
    title: "{warning}: {worst.title.lower_ascii()}.",
    detail: "New timelines will keep putting the decision {worst.gap_name}.",
  }
}

fn summary_without_slips(profile: Profile) -> Notice {
  missed = Check.all.filter(check => profile.mark(check) == :missed)
  if not missed.is_empty() {
    return Notice {
      title: "You missed {some_of_four(missed.map(check => check.title), "check")}.",
      detail: missed.map(check_advice).join(" "),
    }
  }

  plan = if profile.has_cleared_gaps() {
    "You've cleared all four gaps, but a sign-off needs all four checks too."
  } else {
    "The drill will go on trying all four gaps until you've cleared them."
  }

  Notice { title: "No habit stands against you.", detail: plan }
}

pub fn when_audits_open(profile: Profile) -> Text {
  needed = Rank.senior.right_needed - profile.right
  "Audits open at the senior's rank. You need "
    + "{needed.with_noun("more right answer", "more right answers")} in the drill."
}

pub fn auditor_standing(drill: Drill) -> Text {
  if drill.is_auditor() {
    return "You're an auditor: you're signed off, and your last three audits all passed."
  }

  var steps = List<Text>()
  if not drill.profile.is_signed_off() { steps.push("get signed off in the drill") }
  match drill.audits.passes_to_go() {
    0 => {}
    1 => steps.push("pass your next audit")
    count => steps.push("pass your next {count} audits")
  }

  "What's left to be an auditor: {steps.join(", and ")}."
}
