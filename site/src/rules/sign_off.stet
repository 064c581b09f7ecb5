// What a sign-off promises, proved of whole drills with any seeds. The page calls none of this.
import ./audits { Choice }
import ./checks { Check }
import ./drill { Drill }
import ./habits { Habit }
import ./profile { Profile }
import ./question { Question }
import ./timeline { Version }

// A new drill, after an analyst has taken the same shortcut in one case for each seed.
pub fn play_with_shortcut(check: Check, first_seed: Size, seeds: [Size]) -> Drill {
  claim not result.profile.is_signed_off()

  var drill = Drill(first_seed)
  for seed in seeds {
    invariant drill.profile.mark(check) != :passed

    drill.answer(copy drill.case, check.shortcut_pick(drill.case.question))
    drill.advance(seed)
  }

  drill
}

// All that an analyst can do, short of starting over.
pub type Step = answer(Int?) | advance(Size) | deal_audit(Size) | choose(Choice) | hand_in

// A new drill, after any steps at all by an analyst who goes by the printed times in each case
// whose vendor's clock is behind, and so uses releases from the future.
pub fn play_trusting_a_clock_behind(first_seed: Size, steps: [Step]) -> Drill {
  claim not result.profile.is_signed_off()

  var drill = Drill(first_seed)
  for step in steps {
    invariant drill.profile.mark(:vendor_clock) != :passed

    case = copy drill.case
    match step {
      :answer(_) if case.question.vendor_offset < 0 => drill.answer(case, as_printed(case.question))
      :answer(pick) => drill.answer(case, pick)
      :advance(seed) => drill.advance(seed)
      :deal_audit(seed) => drill.deal_audit(seed)
      :choose(choice) =>
        drill.choose_in_audit((copy drill.audits.draft else continue).audit, choice)
      :hand_in => drill.hand_in_audit(copy drill.audits.draft else continue)
    }
  }

  drill
}

// The requested period's last value that's printed before the decision. This doesn't call the
// check's own model of the shortcut, which could share a mistake with the check.
fn as_printed(question: Question) -> Int? {
  stage = try question.period().latest(
    released => released.in_minutes() + 60 * question.vendor_offset < question.decision.in_minutes()
  )
  question.timeline.value(Version { period: question.asked, stage })
}

// A new drill, after any picks at all. Only seniors are dealt a case for a check, and this shows
// that nobody is left waiting for one.
pub fn play_anyhow(first_seed: Size, turns: [(Int?, Size)]) -> Drill {
  claim if result.profile.has_cleared_gaps() { result.profile.rank() == :senior }

  var drill = Drill(first_seed)
  for (pick, seed) in turns {
    invariant Habit.all.sum(habit => drill.profile.tally(habit).run) <= drill.profile.right

    drill.answer(copy drill.case, pick)
    drill.advance(seed)
  }

  drill
}

// A new drill, after an analyst has given the right answer in one case for each seed.
pub fn play_rightly(first_seed: Size, seeds: [Size]) -> Drill {
  claim if seeds.size >= 16 { result.profile.is_signed_off() }

  var drill = Drill(first_seed)
  for played, seed in seeds {
    invariant drill.profile.right == played and not drill.is_answered()
    invariant drill.profile.worst_habit() is none
    invariant answers_to_go(drill.profile) <= max(16 - played, 0)
    invariant gap_answers_to_go(drill.profile) == max(12 - played, 0)
    invariant is_useful(drill)

    drill.answer(copy drill.case, drill.case.question.answer())
    prove drill.profile.right == played + 1  // Without this, the proof takes a long search.
    drill.advance(seed)
  }

  drill
}

spec fn gap_answers_to_go(profile: Profile) -> Int {
  Habit.all.sum(habit => 3 - profile.tally(habit).progress())
}

spec fn answers_to_go(profile: Profile) -> Int {
  gap_answers_to_go(profile) + Check.all.count(check => profile.mark(check) != :passed)
}

// The case is in a gap that isn't cleared, or else tests a check that isn't passed.
spec fn is_useful(drill: Drill) -> Bool {
  (profile, question) = (drill.profile, drill.case.question)
  if not profile.has_cleared_gaps() {
    profile.tally(question.gap).run < 3
  } else {
    profile.is_signed_off() or any check: Check {
      profile.mark(check) != :passed and check.is_tested_by(question)
    }
  }
}
