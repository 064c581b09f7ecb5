// The habits that the drill looks for. Each is a wrong way to read a timeline, and each has a gap:
// a stretch of time in which it gives the wrong answer.
import json { Json }
import ./calendar { Stamp, last_orders, market_close }
import ./timeline { Period, Stage }

pub table Habit  | title: Str         | gap_name: Str {
  period_end     | "Period's end"     | "between a period's end and its first release"
  final_revision | "Final revision"   | "between a release and its revision"
  after_close    | "After the close"  | "near the close, too early for that day's release"
  overcaution    | "Too much caution" | "just after a release"
}

pub Habit is Json

// An overcautious analyst won't touch a release until it's older than this.
pub const cautious_days = 7

// What an analyst with this habit takes to be known at the moment.
pub fn Habit.reads(self, period: Period, moment: Stamp) -> Stage? {
  match self {
    :period_end => match period.known_at(moment) {
      some(known) => known
      none => if moment.day > period.last_day { :first } else { none }
    }
    :final_revision => :final
    :after_close => period.latest(released => released.day <= moment.day)
    :overcaution => period.latest(released => released.day + cautious_days < moment.day)
  }
}

pub fn Habit.has_in_gap(self, period: Period, decision: Stamp) -> Bool {
  // Other claims rest on this function, so these hold it to README.md's table, in plain numbers.
  spec known = period.known_at(decision)
  claim if result and self == :period_end { period.last_day < decision.day and known is none }
  claim if result and self == :final_revision { known == :first or known == :revised }
  claim if result and self == :after_close {
    15 * 60 + 55 <= decision.minute <= 16 * 60 and any stage: Stage {
      period.released(stage).day == decision.day and period.released(stage).minute >= 16 * 60
    }
  }

  claim if result and self == :overcaution {
    known is some(stage) and decision.day <= period.released(stage).day + 7
  }

  @is_caught_at(period, decision) and (self != :after_close or decision.minute >= last_orders)
}

// This is the gap, along with the earlier hours of a day that has an evening release. Saved cases
// are checked against it as they're read, so it can't be narrowed.
pub fn Habit.is_caught_at(self, period: Period, decision: Stamp) -> Bool {
  match self {
    :period_end => period.last_day < decision.day < period.first.day
    :final_revision =>
      period.first.day < decision.day < period.final.day and decision.day != period.revised.day
    :after_close => any_release(period, released => is_just_too_late(released, decision))
    :overcaution => any_release(period, released => is_fresh(released, decision))
  }
}

fn any_release(period: Period, fits: fn(Stamp) -> Bool) -> Bool {
  fits(period.first) or fits(period.revised) or fits(period.final)
}

fn is_just_too_late(released: Stamp, decision: Stamp) -> Bool {
  released.day == decision.day and decision.minute <= market_close <= released.minute
}

fn is_fresh(released: Stamp, decision: Stamp) -> Bool {
  released.is_before(decision) and decision.day <= released.day + cautious_days
}

// The habit that explains a pick from the right period, or none if the pick is right.
pub fn diagnose(period: Period, decision: Stamp, pick: Stage?) -> Habit? {
  claim (result is none) == (pick == period.known_at(decision))

  // Nobody is accused of a peek unless they used the future, and no peek is excused as caution.
  claim (result is some(habit) and habit != :overcaution)
    == (pick is some(stage) and not period.released(stage).is_before(decision))

  if pick == period.known_at(decision) { return none }
  picked = pick else return :overcaution
  released = period.released(picked)
  if released.is_before(decision) { return :overcaution }
  if released.day == decision.day { return :after_close }
  if picked == :first { :period_end } else { :final_revision }
}

// Whichever habit an analyst follows here, a slip is put down to that one.
pub spec fn tells_habits_apart(period: Period, decision: Stamp) -> Bool {
  every habit: Habit {
    if diagnose(period, decision, habit.reads(period, decision)) is some(named) { named == habit }
  }
}

// A habit never gets away with it inside its own gap, and it's called by its own name there.
pub proof fn each_gap_catches_its_habit(habit: Habit, period: Period, decision: Stamp) {
  require habit.has_in_gap(period, decision)
  claim diagnose(period, decision, habit.reads(period, decision)) == habit
}
