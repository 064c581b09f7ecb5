import ./calendar { is_trading_day }

// The rule again, worked out from the vendor's records as an analyst would.
fn slow_answer(question: Question) -> Int? {
  var best: (Int, Int)? = none
  for record in question.records() {
    stamp = question.on_vendor_clock(question.timeline.released(record))
    released = (stamp.day * 24 - question.vendor_offset) * 60 + stamp.minute
    is_out = released < question.decision.day * 24 * 60 + question.decision.minute
    if record.period == question.asked and is_out and released > (best?.0 else 0) {
      best = (released, question.timeline.value(record))
    }
  }

  best?.1
}

test "a question's one right pick is the one that its records give" (
  gap: Habit,
  rank: Rank,
  seed: Int,
) {
  question = invent_question(gap, rank, seed)
  picks = question.records().map(record => some(question.timeline.value(record))) + [none]
  expect picks.size == 3 * rank.periods + 1
  expect picks.filter(pick => question.judge(pick) == :right) == [slow_answer(question)]
}

test "periods follow one another, and releases are on trading days" (rank: Rank, seed: Int) {
  timeline = invent_question(:after_close, rank, seed).timeline
  for index in 1..timeline.periods.size {
    expect timeline.periods[index].first_day == timeline.periods[index - 1].last_day + 1
  }

  expect timeline.versions().all(version => is_trading_day(timeline.released(version).day))
}

test "only a senior's vendor keeps another clock" {
  for rank in Rank.all {
    questions = List.filled_by(20, seed => invent_question(:period_end, rank, seed))
    expect questions.any(question => question.vendor_offset != 0) == (rank == :senior)
  }
}
