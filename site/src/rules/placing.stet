// Puts a decision inside a habit's gap.
import random { Rng }
import ./calendar { Day, Minute, Stamp, last_orders, market_close, market_open, trading_day_from }
import ./habits { Habit, tells_habits_apart }
import ./rank { Rank }
import ./timeline { Period, Stage }

pub const evening_run = 18 * 60

// The two gaps that lie within a day may move a release to another time on its own day.
pub fn place_decision(
  edit period: Period,
  gap: Habit,
  rank: Rank,
  is_clear_cut: Bool,
  edit rng: Rng,
) -> Stamp {
  claim gap.has_in_gap(period, result)
  claim if is_clear_cut or gap != :after_close { tells_habits_apart(period, result) }
  claim period.first_day == old period.first_day and period.last_day == old period.last_day
  claim every stage: Stage {
    period.released(stage).day == (old period).released(stage).day
  }

  match gap {
    :period_end => somewhere_between(period.last_day, period.first.day, edit rng)
    :final_revision => if rng.chance(0.5) {
      somewhere_between(period.first.day, period.revised.day, edit rng)
    } else {
      somewhere_between(period.revised.day, period.final.day, edit rng)
    }
    :after_close => just_before_a_release(edit period, rank, is_clear_cut, edit rng)
    :overcaution => just_after_a_release(edit period, edit rng)
  }
}

// The last few days are left out, since a weekend can push the decision on by three.
fn somewhere_between(after: Day, before: Day, edit rng: Rng) -> Stamp {
  day = trading_day_from(rng.between(after + 1, before - 4))
  Stamp { day, minute: usual_minute(edit rng) }
}

// These include the times of the gap after the close, so those don't give that gap away.
fn usual_minute(edit rng: Rng) -> Minute {
  one_of([market_open, last_orders, market_close, market_close, evening_run], edit rng)
}

fn just_before_a_release(
  edit period: Period,
  rank: Rank,
  is_clear_cut: Bool,
  edit rng: Rng,
) -> Stamp {
  // Someone who picks the middle version can't have been led there by one of the other habits.
  stage: Stage = if is_clear_cut { :revised } else { one_of(Stage.all, edit rng) }

  // Only a senior meets a release that's stamped in the very minute of the close.
  delay = one_of([if rank == :senior { 0 } else { 5 }, 1, 5, 15, 30, 60], edit rng)
  period.set_time(stage, market_close + delay)
  minute = one_of([last_orders, market_close, market_close], edit rng)
  Stamp { day: period.released(stage).day, minute }
}

// These look like the traps above, but the release is fair to use.
fn just_after_a_release(edit period: Period, edit rng: Rng) -> Stamp {
  stage = one_of(Stage.all, edit rng)
  day = period.released(stage).day
  minute = usual_minute(edit rng)
  if rng.chance(0.25) {
    return Stamp { day: trading_day_from(day + rng.between(1, 4)), minute }
  }

  period.set_time(stage, minute - one_of([10, 30, 90, 115], edit rng))
  Stamp { day, minute }
}

// This tests the Same minute check, in the gap after the close.
pub fn in_the_minute_of_a_release(edit period: Period) -> Stamp {
  period.set_time(:revised, market_close)
  period.revised
}

// This tests the Evening release check, in the gap of too much caution.
pub fn just_after_an_evening_release(edit period: Period, edit rng: Rng) -> Stamp {
  stage = one_of(Stage.all, edit rng)
  period.set_time(stage, market_close + one_of([5, 30, 60], edit rng))
  Stamp { day: period.released(stage).day, minute: evening_run }
}

pub fn one_of<T: Copy>(choices: [T], edit rng: Rng) -> T { choices[rng.below(choices.size)] }
