// Invents a question from a seed.
import random { Rng }
import ./calendar { Day, Stamp, first_day_of, trading_day_from }
import ./checks { Check }
import ./habits { Habit, tells_habits_apart }
import ./metrics { Metric }
import ./placing { one_of, place_decision }
import ./question { ClockOffset, Question }
import ./rank { Rank }
import ./timeline { Period, Timeline }

const first_year = 2009
const last_year = 2024
const release_times = [7 * 60, 8 * 60 + 30, 10 * 60, 14 * 60, 16 * 60 + 5, 16 * 60 + 30, 17 * 60]
pub const vendor_clocks: [ClockOffset; 5] = [-3, -3, -1, 0, 5]

// A release after the close that's also the first or the final one catches two habits with one
// pick. That's left out of a clear-cut case, and of all a trainee's.
pub fn invent_question(gap: Habit, rank: Rank, seed: Int, is_clear_cut: Bool = false) -> Question {
  claim result.gap == gap and result.rank == rank and result.is_in_gap()
  claim result.timeline.periods.size == if rank == :trainee { 2 } else { 3 }
  claim if result.metric == :revenue { result.timeline.is_in_steps_of(10) }
  claim rank == :senior or result.vendor_offset == 0
  claim if is_clear_cut or rank == :trainee or gap != :after_close {
    tells_habits_apart(result.period(), result.decision)
  }

  var rng = random.new(seed)
  metric = one_of(Metric.all, edit rng)
  var periods = invent_periods(metric, rank, edit rng)
  asked = rng.below(periods.size)
  decision =
    place_decision(edit periods[asked], gap, rank, is_clear_cut or rank == :trainee, edit rng)
  Question {
    publisher: one_of(metric.publishers(), edit rng),
    metric,
    timeline: invent_timeline(metric, periods, edit rng),
    asked,
    decision,
    gap,
    rank,
    vendor_offset: if rank == :senior { one_of(vendor_clocks, edit rng) } else { 0 },
  }
}

// Draws a senior's ordinary cases until one tests the check, so that it looks like any other. The
// rarest kind comes about once in 36 draws.
pub fn invent_test_of(check: Check, seed: Int) -> Question {
  claim check.is_tested_by(result) and result.is_in_gap() and result.rank == :senior
  claim if result.metric == :revenue { result.timeline.is_in_steps_of(10) }

  var rng = random.new(seed)
  loop {
    question = invent_question(one_of(Habit.all, edit rng), :senior, rng.below(1_000_000_000))
    if check.is_tested_by(question) { return question }
  }
}

pub fn invent_periods(metric: Metric, rank: Rank, edit rng: Rng) -> List<Period> {
  start = rng.between(first_year, last_year) * 12 + 3 * rng.below(4)
  var periods = List<Period>()
  for index in 0..rank.periods {
    periods.push(invent_period(start + index * metric.months, metric.months, edit rng))
  }

  periods
}

// A quarter takes longer to report and to revise than a month does.
fn invent_period(first_month: Int, months: Int, edit rng: Rng) -> Period {
  last_day = first_day_of(first_month + months) - 1
  usual_wait = if months == 1 { 20 } else { 36 }
  first = release_after(last_day, usual_wait - 4, edit rng)
  revised = release_after(first.day, usual_wait + 4, edit rng)
  final = release_after(revised.day, usual_wait + 8, edit rng)
  Period { first_day: first_day_of(first_month), last_day, first, revised, final }
}

pub fn release_after(day: Day, usual_wait: Int, edit rng: Rng) -> Stamp {
  wait = usual_wait + rng.between(-4, 4)
  Stamp { day: trading_day_from(day + wait), minute: one_of(release_times, edit rng) }
}

// The figure takes a step up or down with each version, so no value stands out as the answer.
pub fn invent_timeline(metric: Metric, periods: [Period], edit rng: Rng) -> Timeline {
  claim result.periods == periods
  claim if metric == :revenue { result.is_in_steps_of(10) }

  step = metric.unit.step()
  var levels = List<Int>(), level = rng.between(metric.low / step, metric.high / step)
  for _ in 0..3 * periods.size {
    levels.push(level)
    level += rng.between(1, metric.swing / step) * one_of([-1, 1], edit rng)
  }

  Timeline(periods, levels).scaled(step)
}
