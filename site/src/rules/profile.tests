fn after(answers: [(Habit, Verdict)]) -> Profile {
  var profile = Profile()
  for (gap, verdict) in answers { profile.record(gap, verdict) }
  profile
}

const peek: (Habit, Verdict) = (:after_close, :slip(:after_close))
const pass: (Habit, Verdict) = (:after_close, :right)

fn standing_after(answers: [(Habit, Verdict)]) -> Standing {
  after(answers).tally(:after_close).standing()
}

test "two slips make a blind spot, and three right in a row clear it" {
  expect standing_after([]) == :untested
  expect standing_after([pass]) == :on_track
  expect standing_after([peek]) == :slipped
  expect standing_after([peek, peek, pass, pass]) == :blind_spot
  expect standing_after([peek, peek, pass, pass, pass]) == :cleared
  expect standing_after([peek, pass, pass, (:after_close, :wrong_period), pass]) == :slipped
  expect standing_after([pass, pass, pass, peek]) == :slipped
}

test "a slip counts against its habit, and the question against its gap" {
  profile = after([pass, (:after_close, :slip(:final_revision))])
  expect profile.tally(:after_close) == Tally { seen: 2, passed: 1 }
  expect profile.tally(:final_revision) == Tally { slips: 1, open_slips: 1, last_slip: 2 }
  expect profile.next_gap(0) == (:final_revision, :aimed(1))
}

test "the habit that's shown most is aimed at, and a tie goes to the latest" {
  early: (Habit, Verdict) = (:period_end, :slip(:period_end))
  expect after([peek, peek, early]).next_gap(0) == (:after_close, :aimed(2))
  expect after([peek, early]).next_gap(0) == (:period_end, :aimed(1))
  expect after([early, peek]).next_gap(0) == (:after_close, :aimed(1))
  expect after([early, peek, peek, pass]).next_gap(0) == (:period_end, :aimed(1))
}

test "one other gap is mixed in after a right answer, and then the drill comes back" (roll: Size) {
  (gap, reason) = after([peek, pass]).next_gap(roll)
  expect gap != :after_close and reason == :mixed_in
  expect after([peek, pass, (gap, :right)]).next_gap(roll) == (:after_close, :aimed(1))
}

test "a faultless analyst sees each gap three times, and has then cleared them" (roll: Size) {
  var profile = Profile()
  for answered in 0..12 {
    expect not profile.has_cleared_gaps()
    (gap, reason) = profile.next_gap(roll)
    expect profile.tally(gap).seen == answered / 4 and reason == :survey
    profile.record(gap, :right)
  }

  expect profile.has_cleared_gaps() and profile.rank() == :senior
  expect not profile.is_signed_off()
}

test "gaps that are equally practiced come in no fixed order" {
  expect Set.of(List.filled_by(4, roll => Profile().next_gap(roll).0)) == Set.of(Habit.all)
}
