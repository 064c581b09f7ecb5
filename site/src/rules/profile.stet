// What the drill has learned about an analyst, and which gap or check it tries next.
import json { Json }
import ./checks { Check, Mark }
import ./habits { Habit }
import ./question { Question, Verdict }
import ./rank { Rank, rank_for }
import ./report { Report }

pub const run_to_clear = 3

// A slip counts against its habit in whatever gap it was made. `seen`, `passed` and `run` are about
// the questions in this habit's own gap.
pub data Tally {
  seen: Size = 0,
  passed: Size = 0,
  run: Size = 0,  // Right answers in a row, since the last slip.
  slips: Size = 0,
  open_slips: Size = 0,  // Slips since the habit was last cleared.
  last_slip: Size = 0,   // Of two habits, the one that slipped later has the higher number.
}

pub Tally is Json

pub type Standing = untested | on_track | slipped | blind_spot | cleared

pub fn Tally.standing(self) -> Standing {
  claim (result == :blind_spot) == (@open_slips >= 2) and (result == :slipped) == (@open_slips == 1)
  claim (result == :cleared) == (@open_slips == 0 and @run >= 3)

  if @open_slips > 1 { return :blind_spot }
  if @open_slips == 1 { return :slipped }
  if @run >= run_to_clear { return :cleared }
  if @seen == 0 { :untested } else { :on_track }
}

pub type Profile {
  tallies: [Tally; 4] = [Tally {}; 4],
  marks: [Mark; 4] = [Mark.untested; 4],
  pub readonly answered: Size = 0,
  pub readonly right: Size = 0,
  // The gap of the latest question, if that was answered rightly.
  pub readonly just_passed: Habit? = none,
}

pub Profile is Json

pub fn Profile.new() -> Profile { Profile {} }

pub fn Profile.tally(self, habit: Habit) -> Tally { @tallies[Int(habit)] }

pub fn Profile.mark(self, check: Check) -> Mark { @marks[Int(check)] }

pub fn Profile.rank(self) -> Rank { rank_for(@right) }

pub fn Profile.has_cleared_gaps(self) -> Bool {
  claim result == every habit: Habit { @tally(habit).open_slips == 0 and @tally(habit).run >= 3 }

  @gaps_left().is_empty()
}

pub fn Profile.gaps_left(self) -> List<Habit> {
  claim every habit: Habit { result.has(habit) == (@tally(habit).standing() != :cleared) }

  Habit.all.filter(habit => @tally(habit).standing() != :cleared)
}

pub fn Profile.checks_left(self) -> List<Check> {
  claim every check: Check { result.has(check) == (@mark(check) != :passed) }

  Check.all.filter(check => @mark(check) != :passed)
}

pub fn Profile.is_signed_off(self) -> Bool {
  claim result == (@has_cleared_gaps() and every check: Check { @mark(check) == :passed })

  @has_cleared_gaps() and @checks_left().is_empty()
}

// What one answer, given in this gap, does to a profile.
pub spec fn Profile.follows(self, before: Profile, gap: Habit, verdict: Verdict) -> Bool {
  @answered == before.answered + 1
    and @right == before.right + one_if(verdict == :right)
    and @just_passed == (if verdict == :right { some(gap) } else { none })
    and every habit: Habit {
      was = before.tally(habit)
      is_slip = verdict == :slip(habit)
      is_pass = habit == gap and verdict == :right
      is_miss = habit == gap and verdict != :right
      now = @tally(habit)

      // A run ends at a wrong answer in the gap or a slip anywhere. Only a full run removes slips.
      run = if is_slip or is_miss { 0 } else { was.run + one_if(is_pass) }
      open_slips = if is_pass and run >= 3 { 0 } else { was.open_slips + one_if(is_slip) }
      now.run == run
        and now.open_slips == open_slips
        and now.seen == was.seen + one_if(habit == gap)
        and now.passed == was.passed + one_if(is_pass)
        and now.slips == was.slips + one_if(is_slip)
        and now.last_slip == (if is_slip { before.latest_slip() + 1 } else { was.last_slip })
    }
}

spec fn one_if(condition: Bool) -> Int {
  if condition { 1 } else { 0 }
}

pub fn Profile.record(edit self, gap: Habit, verdict: Verdict) {
  claim @follows(old self, gap, verdict)
  claim every other: Habit {
    if verdict is :slip(habit) and other != habit {
      @tally(other).last_slip < @tally(habit).last_slip
    }
  }

  @answered += 1
  @just_passed = none
  @tallies[Int(gap)].count_answer(verdict == :right)
  match verdict {
    :right => {
      @right += 1
      @just_passed = gap
    }
    :slip(habit) => @tallies[Int(habit)].count_slip(@latest_slip() + 1)
    :wrong_period => {}
  }
}

pub fn Profile.mark_checks(edit self, question: Question, pick: Int?) {
  for check in Check.all {
    if check.mark_for(question, pick) is some(mark) { @marks[Int(check)] = mark }
  }
}

// What one audit does to a profile.
pub spec fn Profile.follows_audit(self, before: Profile, report: Report) -> Bool {
  @answered == before.answered
    and @right == before.right
    and @just_passed == before.just_passed
    and (every check: Check {
      @mark(check) == (if report.misses(check) { :missed } else { before.mark(check) })
    })
    and every habit: Habit {
      (was, now) = (before.tally(habit), @tally(habit))
      if report.verdicts().has(:slip(habit)) {
        now.slips == was.slips + 1
          and now.open_slips == was.open_slips + 1
          and now.run == 0
          and now.seen == was.seen
          and now.passed == was.passed
      } else {
        now == was
      }
    }
}

// A habit that several rows name has one slip, which is as late as the last of those rows.
pub fn Profile.record_audit(edit self, report: Report) {
  claim @follows_audit(old self, report)

  // A row's slip is later than that of any other habit which no later row names.
  spec found = report.verdicts()
  claim every row in 0..6 {
    every other: Habit {
      if found[row] is :slip(habit) and every later in row..6 { found[later] != :slip(other) } {
        @tally(other).last_slip < @tally(habit).last_slip
      }
    }
  }

  (verdicts, latest) = (report.verdicts(), @latest_slip())
  for habit in Habit.all {
    row = verdicts.find_last_where(verdict => verdict == :slip(habit)) else continue
    @tallies[Int(habit)].count_slip(latest + 1 + row)
  }

  for check in Check.all {
    if report.misses(check) { @marks[Int(check)] = :missed }
  }
}

fn Profile.latest_slip(self) -> Size {
  @tallies.map(tally => tally.last_slip).max() else panic("no habits")
}

fn Tally.count_answer(edit self, is_right: Bool) {
  @seen += 1
  @run = if is_right { @run + 1 } else { 0 }
  if is_right { @passed += 1 }
  if @run >= run_to_clear { @open_slips = 0 }
}

fn Tally.count_slip(edit self, order: Size) {
  @slips += 1
  @open_slips += 1
  @run = 0
  @last_slip = order
}

// The habit with the most open slips. A tie goes to the one that was shown last.
pub fn Profile.worst_habit(self) -> Habit? {
  claim (result is none) == every habit: Habit { @tally(habit).open_slips == 0 }
  claim every habit: Habit {
    if result is some(worst) { @tally(habit).open_slips <= @tally(worst).open_slips }
  }

  claim every habit: Habit {
    if result is some(worst) and @tally(habit).open_slips == @tally(worst).open_slips {
      @tally(habit).last_slip <= @tally(worst).last_slip
    }
  }

  @worst_of(Habit.all)
}

fn Profile.worst_of(self, habits: [Habit]) -> Habit? {
  worst = try habits.max_by(habit => (@tally(habit).open_slips, @tally(habit).last_slip))
  if @tally(worst).open_slips > 0 { worst } else { none }
}

// A gap is `aimed` at because of open slips, `mixed_in` for variety, or part of a `survey` of an
// analyst who has none. Once the gaps are cleared, a case is dealt for a `check` instead.
pub type Reason = aimed(slips: Size) | mixed_in | survey | check(Check)
pub Reason is Json

// The checks wait until every gap is cleared. Some are only tested by a senior's cases, but
// clearing the gaps takes 12 right answers, so the rank holds nobody back unless a save is edited.
pub fn Profile.next_check(self, roll: Size) -> Check? {
  left = @checks_left()
  if left.is_empty() or not @has_cleared_gaps() or @rank() != :senior { return none }
  left[roll % left.size]
}

// After a right answer in the worst gap, one other gap is mixed in. Otherwise an analyst could
// clear a habit by giving the same answer three times without reading.
pub fn Profile.next_gap(self, roll: Size) -> (Habit, Reason) {
  claim never panics
  claim if @worst_habit() is some(worst) { (result.0 == worst) == (@just_passed != worst) }

  // The reason that's given is true.
  claim match result.1 {
    :aimed(slips) => slips > 0 and slips == @tally(result.0).open_slips
    :mixed_in => @worst_habit() is not none and @tally(result.0).open_slips == 0
    :survey => @worst_habit() is none
    :check(_) => false
  }

  // An analyst with no slips is never kept from signing off by being sent to a cleared gap.
  claim if @worst_habit() is none and not @has_cleared_gaps() { @tally(result.0).run < 3 }

  worst = @worst_habit() else return (@least_practiced(Habit.all, roll), :survey)
  if @just_passed != worst { return @aim_at(worst) }

  others = Habit.all.filter(habit => habit != worst)
  @aim_at(@worst_of(others) else return (@least_practiced(others, roll), :mixed_in))
}

fn Profile.aim_at(self, habit: Habit) -> (Habit, Reason) {
  (habit, :aimed(@tally(habit).open_slips))
}

fn Profile.least_practiced(self, habits: [Habit], roll: Size) -> Habit {
  shortest = habits.map(habit => @tally(habit).progress()).min() else panic("no habits")
  behind = habits.filter(habit => @tally(habit).progress() == shortest)
  behind[roll % behind.size]
}

// How much of a clearing run has been done.
pub fn Tally.progress(self) -> Int { min(@run, run_to_clear) }
