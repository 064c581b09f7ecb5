import ./calendar { clock_time, is_trading_day }
import ./habits { diagnose }
import ./samples { first_quarter }

fn placed(gap: Habit, rank: Rank, seed: Int) -> (Period, Stamp) {
  var period = first_quarter(), rng = random.new(seed)
  decision = place_decision(edit period, gap, rank, rank == :trainee, edit rng)
  (period, decision)
}

test "a decision is on a trading day, and no release moves to another day" (
  gap: Habit,
  rank: Rank,
  seed: Int,
) {
  (period, decision) = placed(gap, rank, seed)
  expect gap.has_in_gap(period, decision) and is_trading_day(decision.day)
  for stage in Stage.all {
    expect period.released(stage).day == first_quarter().released(stage).day
  }
}

test "in a trainee's case, no way of peeking is mistaken for another" (gap: Habit, seed: Int) {
  (period, decision) = placed(gap, :trainee, seed)
  for habit in [Habit.period_end, :final_revision, :after_close] {
    found = diagnose(period, decision, habit.reads(period, decision))
    expect found is none or found == habit
  }
}

fn answers_in(gap: Habit, rank: Rank) -> Set<Stage?> {
  cases = List.filled_by(60, seed => placed(gap, rank, seed))
  Set.of(cases.map(((period, decision)) => period.known_at(decision)))
}

test "the answers vary, so that always avoiding the final revision doesn't pass" {
  expect answers_in(:period_end, :analyst) == Set.of([none])
  expect answers_in(:final_revision, :analyst) == Set.of([some(:first), some(:revised)])
  expect answers_in(:after_close, :analyst) == Set.of([none, some(:first), some(:revised)])
  expect answers_in(:overcaution, :analyst) == Set.of([some(:first), some(:revised), some(:final)])
}

fn times_in(gap: Habit, rank: Rank) -> Set<Text> {
  Set.of(List.filled_by(60, seed => clock_time(placed(gap, rank, seed).1.minute)))
}

test "the times around the close are used in every gap, so they give nothing away" {
  rank = each(Rank.all)
  expect times_in(:after_close, rank) == Set.of(["15:55", "16:00"])
  for gap in [Habit.period_end, :final_revision, :overcaution] {
    expect times_in(gap, rank) == Set.of(["09:30", "15:55", "16:00", "18:00"])
  }
}
