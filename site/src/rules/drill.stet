// The whole of an analyst's progress, which is what the page saves.
import json { Json }
import ./audit { Audit }
import ./audits { Audits, Choice }
import ./checks { Check }
import ./habits { Habit, diagnose }
import ./invent { invent_question, invent_test_of }
import ./profile { Profile, Reason }
import ./question { Question, Verdict }
import ./rank { rank_for }
import ./report { Draft }

pub const attempts_kept = 100

pub data Case { number: Size, question: Question, reason: Reason }
pub Case is Json

pub data Attempt { case: Case, pick: Int? } where case.question.offers(pick)
pub Attempt is Json

pub fn Attempt.verdict(self) -> Verdict { @case.question.judge(@pick) }

pub fn Attempt.missed_checks(self) -> List<Check> {
  // The checks that a verdict names are the ones that were marked.
  claim every check: Check {
    result.has(check) == (check.mark_for(@case.question, @pick) == :missed)
  }

  Check.all.filter(check => check.is_missed_by(@case.question, @pick))
}

pub type Drill {
  pub readonly profile: Profile,
  pub readonly case: Case,
  pub readonly attempts: List<Attempt>,
  pub readonly audits: Audits = Audits(),
}
  // Every earlier case was answered, and none was counted twice.
  claim @profile.answered <= @case.number <= @profile.answered + 1
  // The answers that are kept are the latest ones, and a case that's answered has its own.
  claim every at, attempt in @attempts {
    attempt.case.number == @profile.answered - @attempts.size + at + 1
  }
  claim if @case.number == @profile.answered { @attempts.last()?.case == @case }

pub Drill is Json

pub fn Drill.new(seed: Size) -> Drill {
  claim result.profile == Profile() and result.attempts.is_empty() and not result.is_answered()
  claim result.case.question.is_in_gap() and result.case.question.rank == :trainee
  claim result.audits.draft is none and result.audits.handed_in == 0

  Drill { profile: Profile(), case: deal(Profile(), seed), attempts: [] }
}

fn deal(profile: Profile, seed: Size) -> Case {
  number = profile.answered + 1
  if profile.next_check(seed) is some(check) {
    return Case { number, question: invent_test_of(check, seed), reason: :check(check) }
  }

  (gap, reason) = profile.next_gap(seed)

  // One more slip would make a blind spot, so this case has to tell the habits apart.
  question = invent_question(gap, profile.rank(), seed, is_clear_cut: reason == :aimed(1))
  Case { number, question, reason }
}

pub fn Drill.is_answered(self) -> Bool { @case.number == @profile.answered }

// The answer to the current case, once there is one.
pub fn Drill.attempt(self) -> Attempt? {
  if @is_answered() { @attempts.last() } else { none }
}

// `seen` is the case that was on the screen, which another tab may have moved on from.
pub fn Drill.answer(edit self, seen: Case, pick: Int?) {
  spec counts = seen == old @case and not old @is_answered() and seen.question.offers(pick)
  claim if not counts { identical(self, old self) }
  claim identical(@audits, old @audits)

  // The case stays, now with its answer, and the last 100 answers are kept in order.
  claim if counts {
    @attempt() == Attempt { case: old @case, pick } and @case == old @case
  }

  claim if counts {
    @attempts
      == (old @attempts)[if (old @attempts).size < 100 { 0 } else { 1 }..]
        + [Attempt { case: seen, pick }]
  }

  // The answer counts toward its own case's gap, and a slip against the habit in its verdict.
  claim if counts {
    @profile.follows(old @profile, seen.question.gap, seen.question.judge(pick))
  }

  // The verdict that's shown is the one that was counted.
  claim if counts and @attempt() is some(made) { made.verdict() == seen.question.judge(pick) }

  // Nobody loses a slip but by a third right answer in a row, given in that habit's own gap.
  claim every habit: Habit {
    if @profile.tally(habit).open_slips < (old @profile).tally(habit).open_slips {
      habit == seen.question.gap
        and pick == seen.question.answer()
        and @profile.tally(habit).run >= 3
    }
  }

  // Each check gets the mark that the pick earns, or else keeps its own.
  claim every check: Check {
    if counts {
      @profile.mark(check) == (check.mark_for(seen.question, pick) else (old @profile).mark(check))
    }
  }

  // A check is only passed by a right answer in a case that tests it.
  claim every check: Check {
    if @profile.mark(check) == :passed and (old @profile).mark(check) != :passed {
      pick == seen.question.answer() and check.is_tested_by(seen.question)
    }
  }

  if seen != @case or @is_answered() or not seen.question.offers(pick) { return }
  @profile.record(@case.question.gap, @case.question.judge(pick))
  @profile.mark_checks(@case.question, pick)
  @attempts.push(Attempt { case: @case, pick })
  if @attempts.size > attempts_kept { _ = @attempts.remove(0) }
}

pub fn Drill.advance(edit self, seed: Size) {
  claim if not old @is_answered() { identical(self, old self) }
  claim not @is_answered() and identical(@profile, old @profile)
  claim @attempts == old @attempts and identical(@audits, old @audits)
  claim if old @is_answered() {
    @case.question.is_in_gap() and @case.question.rank == rank_for(@profile.right)
  }

  // The new decision is inside the most overlooked gap, unless that gap has just been passed.
  claim if old @is_answered()
      and @profile.worst_habit() is some(worst)
      and @profile.just_passed != worst {
    worst.has_in_gap(@case.question.period(), @case.question.decision)
  }

  // It's also counted toward that gap. Straight after a pass there, it's counted toward another.
  claim if old @is_answered() and @profile.worst_habit() is some(worst) {
    (@case.question.gap == worst) == (@profile.just_passed != worst)
  }

  // Following one habit never gives an analyst the second slip that makes another a blind spot.
  claim every followed: Habit {
    (period, decision) = (@case.question.period(), @case.question.decision)
    if old @is_answered()
        and diagnose(period, decision, followed.reads(period, decision)) is some(named)
        and @profile.tally(named).open_slips == 1 {
      named == followed
    }
  }

  // Once the gaps are cleared, the case tests a check that isn't passed, while there is one.
  spec before = old @profile
  spec is_check_due =
    before.has_cleared_gaps() and not before.is_signed_off() and before.rank() == :senior
  claim if old @is_answered() and is_check_due {
    @case.reason is :check(check)
      and @profile.mark(check) != :passed
      and check.is_tested_by(@case.question)
  }

  claim if old @is_answered() and not is_check_due {
    (@case.question.gap, @case.reason) == @profile.next_gap(seed)
  }

  if @is_answered() { @case = deal(@profile, seed) }
}

pub fn Drill.can_audit(self) -> Bool { @profile.rank() == :senior }

pub fn Drill.deal_audit(edit self, seed: Size) {
  claim identical(self, Drill { ..old self, audits: @audits })
  claim if @profile.right < 8 or (old @audits).draft is not none { identical(self, old self) }
  claim if @profile.right >= 8 { @audits.draft is not none }

  if @can_audit() { @audits.deal(seed) }
}

pub fn Drill.choose_in_audit(edit self, seen: Audit, choice: Choice) {
  claim identical(self, Drill { ..old self, audits: @audits })

  @audits.choose(seen, choice)
}

pub fn Drill.hand_in_audit(edit self, seen: Draft) {
  spec before = old @profile
  spec counts = (old @audits).draft == seen and seen.finished() is not none
  claim if not counts { identical(self, old self) }
  claim if counts and seen.finished() is some(made) {
    @audits.draft is none
      and @audits.reports.last() == made
      and @profile.follows_audit(before, made)
  }

  claim @case == old @case and @attempts == old @attempts and @is_answered() == old @is_answered()

  // An audit never clears a gap or brings one nearer, passes a check, or raises a rank.
  claim every habit: Habit {
    @profile.tally(habit).run <= before.tally(habit).run
      and @profile.tally(habit).open_slips >= before.tally(habit).open_slips
      and (@profile.tally(habit).standing() != :cleared
        or before.tally(habit).standing() == :cleared)
  }

  claim every check: Check {
    @profile.mark(check) != :passed or before.mark(check) == :passed
  }

  claim @profile.rank() == before.rank()
    and (before.is_signed_off() or not @profile.is_signed_off())

  // Nobody loses anything by handing in six right values, whichever method they name.
  claim if seen.finished() is some(made) and every index in 0..6 {
    made.pick(index) == made.audit.sheet.question(index).answer()
  } {
    (every habit: Habit { @profile.tally(habit) == before.tally(habit) })
      and every check: Check { @profile.mark(check) == before.mark(check) }
  }

  if @audits.hand_in(seen) is some(report) { @profile.record_audit(report) }
}

pub fn Drill.is_auditor(self) -> Bool {
  spec reports = @audits.reports
  claim result
    == (@profile.is_signed_off()
      and reports.size >= 3
      and every back in 1..=3 { reports[reports.size - back].is_passed() })

  @profile.is_signed_off() and @audits.passes_to_go() == 0
}
