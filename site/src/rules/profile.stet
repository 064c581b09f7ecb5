// What the drill has learned about an analyst, and which gap it tries next.
import json { Json }
import ./habits { Habit }
import ./question { Verdict }
import ./rank { Rank, rank_for }

pub const run_to_clear = 3

// A slip counts against its habit in whatever gap it was made. `seen`, `passed` and `run` are about
// the questions in this habit's own gap.
pub data Tally {
  seen: Size = 0,
  passed: Size = 0,
  run: Size = 0,  // Right answers in a row, since the last slip.
  slips: Size = 0,
  open_slips: Size = 0,  // Slips since the habit was last cleared.
  last_slip: Size = 0,   // The number of the answer that it was made in.
}

pub Tally is Json

pub type Standing = untested | on_track | slipped | blind_spot | cleared

pub fn Tally.standing(self) -> Standing {
  if @open_slips > 1 { return :blind_spot }
  if @open_slips == 1 { return :slipped }
  if @run >= run_to_clear { return :cleared }
  if @seen == 0 { :untested } else { :on_track }
}

pub type Profile {
  tallies: [Tally; 4] = [Tally {}; 4],
  pub readonly answered: Size = 0,
  pub readonly right: Size = 0,
  // The gap of the latest question, if that was answered rightly.
  pub readonly just_passed: Habit? = none,
}

pub Profile is Json

pub fn Profile.new() -> Profile { Profile {} }

pub fn Profile.tally(self, habit: Habit) -> Tally { @tallies[Int(habit)] }

pub fn Profile.rank(self) -> Rank { rank_for(@right) }

pub fn Profile.is_signed_off(self) -> Bool {
  Habit.all.all(habit => @tally(habit).standing() == :cleared)
}

pub fn Profile.record(edit self, gap: Habit, verdict: Verdict) {
  claim @answered == old @answered + 1
  claim @right == old @right + (if verdict == :right { 1 } else { 0 })
  claim @just_passed == (if verdict == :right { some(gap) } else { none })

  // A habit gains a slip only by being shown, and loses its slips only by a full run in its gap.
  claim every habit: Habit {
    before = old @tally(habit)
    is_cleared = habit == gap and verdict == :right and before.run + 1 >= run_to_clear
    @tally(habit).open_slips
      == if verdict == :slip(habit) {
        before.open_slips + 1
      } else if is_cleared {
        0
      } else {
        before.open_slips
      }
  }

  // A run grows by a right answer in the gap, and ends at a wrong one there or a slip anywhere.
  claim every habit: Habit {
    is_broken = verdict == :slip(habit) or (habit == gap and verdict != :right)
    @tally(habit).run
      == if is_broken {
        0
      } else {
        old @tally(habit).run + (if habit == gap { 1 } else { 0 })
      }
  }

  @answered += 1
  @just_passed = none
  @tallies[Int(gap)].count_answer(verdict == :right)
  match verdict {
    :right => {
      @right += 1
      @just_passed = gap
    }
    :slip(habit) => @tallies[Int(habit)].count_slip(@answered)
    :wrong_period => {}
  }
}

fn Tally.count_answer(edit self, is_right: Bool) {
  @seen += 1
  @run = if is_right { @run + 1 } else { 0 }
  if is_right { @passed += 1 }
  if @run >= run_to_clear { @open_slips = 0 }
}

fn Tally.count_slip(edit self, answer_number: Size) {
  @slips += 1
  @open_slips += 1
  @run = 0
  @last_slip = answer_number
}

// The habit with the most open slips. A tie goes to the one that was shown last.
pub fn Profile.worst_habit(self) -> Habit? {
  claim (result is none) == every habit: Habit { @tally(habit).open_slips == 0 }
  claim every habit: Habit {
    if result is some(worst) { @tally(habit).open_slips <= @tally(worst).open_slips }
  }

  @worst_of(Habit.all)
}

fn Profile.worst_of(self, habits: [Habit]) -> Habit? {
  worst = try habits.max_by(habit => (@tally(habit).open_slips, @tally(habit).last_slip))
  if @tally(worst).open_slips > 0 { worst } else { none }
}

// A gap is `aimed` at because of open slips, `mixed_in` for variety, or part of a `survey` of an
// analyst who has none.
pub type Reason = aimed(slips: Size) | mixed_in | survey
pub Reason is Json

// After a right answer in the worst gap, one other gap is mixed in. Otherwise an analyst could
// clear a habit by giving the same answer three times without reading.
pub fn Profile.next_gap(self, roll: Size) -> (Habit, Reason) {
  claim if @worst_habit() is some(worst) { (result.0 == worst) == (@just_passed != worst) }

  worst = @worst_habit() else return (@least_practiced(Habit.all, roll), :survey)
  if @just_passed != worst { return @aim_at(worst) }

  others = Habit.all.filter(habit => habit != worst)
  @aim_at(@worst_of(others) else return (@least_practiced(others, roll), :mixed_in))
}

fn Profile.aim_at(self, habit: Habit) -> (Habit, Reason) {
  (habit, :aimed(@tally(habit).open_slips))
}

fn Profile.least_practiced(self, habits: [Habit], roll: Size) -> Habit {
  shortest = habits.map(habit => @tally(habit).progress()).min() else panic("no habits")
  behind = habits.filter(habit => @tally(habit).progress() == shortest)
  behind[roll % behind.size]
}

// How much of a clearing run has been done.
pub fn Tally.progress(self) -> Int { min(@run, run_to_clear) }
