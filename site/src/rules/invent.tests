import ../wording/picks { show_pick }
import ./calendar { is_trading_day }
import ./timeline { Stage, Version }

// The rule again, worked out from the vendor's records as an analyst would.
fn slow_answer(question: Question) -> Int? {
  var best: (Int, Int)? = none
  for record in question.records() {
    stamp = question.on_vendor_clock(question.timeline.released(record))
    released = (stamp.day * 24 - question.vendor_offset) * 60 + stamp.minute
    is_out = released < question.decision.day * 24 * 60 + question.decision.minute
    if record.period == question.asked and is_out and released > (best?.0 else 0) {
      best = (released, question.timeline.value(record))
    }
  }

  best?.1
}

test "a question's picks all look different, and the one right pick is the one that its records give" (
  gap: Habit,
  rank: Rank,
  seed: Int,
) {
  question = invent_question(gap, rank, seed)
  picks = question.records().map(record => some(question.timeline.value(record))) + [none]
  expect picks.size == 3 * rank.periods + 1
  expect Set.of(picks.map(pick => show_pick(question, pick))).size == picks.size
  expect picks.filter(pick => question.judge(pick) == :right) == [slow_answer(question)]
}

test "periods follow one another, and releases are on trading days" (rank: Rank, seed: Int) {
  timeline = invent_question(:after_close, rank, seed).timeline
  for index in 1..timeline.periods.size {
    expect timeline.periods[index].first_day == timeline.periods[index - 1].last_day + 1
  }

  expect timeline.versions().all(version => is_trading_day(timeline.released(version).day))
}

test "only a senior's vendor keeps another clock" {
  for rank in Rank.all {
    questions = List.filled_by(20, seed => invent_question(:period_end, rank, seed))
    expect questions.any(question => question.vendor_offset != 0) == (rank == :senior)
  }
}

// A proof says that no case is unfair, but not that the instructive ones are ever dealt. So the
// tests below look for them in a fixed sample.
fn sample(gap: Habit, rank: Rank) -> List<Question> {
  List.filled_by(200, seed => invent_question(gap, rank, seed))
}

fn tied_stage(question: Question) -> Stage? {
  Stage.all.first_where(stage => question.period().released(stage) == question.decision)
}

test "only a senior meets a release in the decision's own minute, and it's a peek" {
  (gap, rank) = (each(Habit.all), each(Rank.all))
  questions = sample(gap, rank)
  ties = questions.filter_map(tied_stage)
  if gap == :after_close and rank == :senior {
    // About one case in nine is a tie.
    expect 10 <= ties.size <= 40 and Set.of(ties) == Set.of(Stage.all)
  } else {
    expect ties.is_empty()
  }

  for question in questions {
    stage = tied_stage(question) else continue
    pick = question.timeline.value(Version { period: question.asked, stage })
    expect question.judge(pick) == :slip(:after_close)
  }
}

test "at every rank, each version is sometimes right on the day that it comes out" {
  var fresh = Set<Stage>(), older = Set<Stage>()
  for question in sample(:overcaution, each(Rank.all)) {
    known = question.period().known_at(question.decision) else panic("nothing is out")
    is_same_day = question.period().released(known).day == question.decision.day
    if is_same_day { fresh.add(known) } else { older.add(known) }
  }

  expect fresh == Set.of(Stage.all) and older == Set.of(Stage.all)
}

test "a senior who ignores the vendor's clock is led both to peek and to be too cautious" {
  gap = each(Habit.after_close, Habit.overcaution)
  misled = sample(gap, :senior).count(question => {
    (period, decision) = (question.period(), question.decision)
    period.latest(released => question.on_vendor_clock(released).is_before(decision))
      != period.known_at(decision)
  })

  expect misled >= 10
}

test "any period may be the one that's asked about" {
  rank = each(Rank.all)
  expect Set.of(sample(each(Habit.all), rank).map(question => question.asked)).size == rank.periods
}

test "there are company reports and statistics, and each has its own kind of publisher" {
  questions = sample(:period_end, :trainee)
  expect Set.of(questions.map(question => question.metric)) == Set.of(Metric.all)
  expect questions.any(it => it.publisher == "Statistics Veldmark")
  expect questions.all(it => it.publisher != "Statistics Veldmark" or it.metric.source != :company)
}

test "a new case's revenue is all in whole millions, and of the size that it always was" {
  questions = sample(:final_revision, each(Rank.all)).filter(it => it.metric == :revenue)
  expect questions.size >= 10
  for question in questions {
    values = question.timeline.all_values()
    expect 900 <= values[0] <= 8500
    expect values.all(value => show_pick(question, value) == "${value / 10}m")
  }
}

test "revisions go down as well as up, so the size of a value doesn't tell its version" {
  raised = sample(:final_revision, :trainee).count(question => {
    values = Stage.all.map(stage => question.timeline.value(Version { period: 0, stage }))
    values[1] > values[0]
  })

  expect 70 <= raised <= 130
}

test "a check's cases vary, so that knowing which check is left doesn't give the answer away" {
  check = each(Check.all)
  questions = List.filled_by(200, seed => invent_test_of(check, seed))
  expect questions.all(question => check.is_tested_by(question))
  expect Set.of(questions.map(it => it.period().known_at(it.decision))).size >= 3
}
