import ./habits { Habit }
import ./timeline { Stage, Version }

// Answers as an analyst with this habit would, or rightly if there's none.
fn play(edit drill: Drill, habit: Habit?, cases: Int, seed: u32) {
  for turn in 0..cases {
    case = drill.case
    question = case.question
    stage = match habit {
      some(followed) => followed.reads(question.period(), question.decision)
      none => question.period().known_at(question.decision)
    }

    drill.answer(case, stage.map(it => question.timeline.value(Version {
      period: question.asked,
      stage: it,
    })))

    drill.advance(Int(seed) + 7 * turn)
  }
}

test "an analyst with one habit is recognized, pressed on it, and let go once it's mended" (
  habit: Habit,
  seed: u32,
) {
  var drill = Drill(seed)
  play(edit drill, habit, 6, seed)
  expect Habit.all.filter(other => drill.profile.tally(other).slips > 0) == [habit]
  expect drill.profile.tally(habit).standing() == :blind_spot
  expect drill.case.question.gap == habit

  play(edit drill, none, 5, seed)
  expect drill.profile.tally(habit).standing() == :cleared
  expect drill.case.reason == :survey
}

test "a senior who takes up another way of peeking has no blind spot after the close" {
  habit = each(Habit.period_end, Habit.final_revision)
  var accused = 0
  for seed in 0..100 {
    var drill = Drill(seed)
    play(edit drill, none, 12, u32(101 * seed))
    play(edit drill, habit, 8, u32(103 * seed))
    if drill.profile.tally(:after_close).standing() == :blind_spot { accused += 1 }
  }

  expect accused == 0
}

test "a blind spot after the close is drilled on every version" {
  var drill = Drill(1), answers = Set<Stage?>()
  play(edit drill, none, 8, 1)
  play(edit drill, :after_close, 6, 2)
  for seed in 0..30 {
    question = drill.case.question
    expect question.gap == :after_close
    answers.add(question.period().known_at(question.decision))
    play(edit drill, :after_close, 1, u32(seed))
  }

  expect answers == Set.of([none, some(:first), some(:revised)])
}

test "a mixed-in case counts toward its own gap, and not the weak one" (habit: Habit, seed: u32) {
  var drill = Drill(seed)
  play(edit drill, habit, 6, seed)
  play(edit drill, none, 1, seed)
  mixed_in = drill.case.question.gap
  before = drill.profile
  expect mixed_in != habit and drill.case.reason == :mixed_in

  play(edit drill, none, 1, seed)
  expect drill.profile.tally(habit) == before.tally(habit)
  expect drill.profile.tally(mixed_in).run == before.tally(mixed_in).run + 1
}

test "a missed check waits for its gap to be cleared, and then gets a case of its own" (seed: u32) {
  var drill = Drill(seed)
  play(edit drill, none, 16, seed)
  other = Version { period: (drill.case.question.asked + 1) % 3, stage: :first }
  drill.answer(copy drill.case, drill.case.question.timeline.value(other))
  drill.advance(seed)
  expect drill.profile.mark(:right_period) == :missed
  for _ in 0..3 {
    expect drill.case.reason == :survey
    play(edit drill, none, 1, seed)
  }

  // Those three cases may have tested the check as well.
  if drill.profile.mark(:right_period) == :missed {
    expect drill.case.reason == :check(:right_period) and not drill.profile.is_signed_off()
    play(edit drill, none, 1, seed)
  }

  expect drill.profile.is_signed_off()
}

test "a check keeps its mark after its case has left the history" {
  var drill = Drill(1)
  play(edit drill, none, 16, 2)
  other = Version { period: (drill.case.question.asked + 1) % 3, stage: :first }
  drill.answer(copy drill.case, drill.case.question.timeline.value(other))
  drill.advance(2)

  play(edit drill, :final_revision, 120, 3)
  expect drill.attempts.all(attempt => attempt.verdict() is :slip(_))
  expect Check.all.map(check => drill.profile.mark(check)) == [:passed, :passed, :passed, :missed]
}

test "a save that's edited to clear the gaps keeps its rank, and is still signed off in the end" {
  var drill = json.decode<Drill>(json.encode(Drill(1)).replace(`"run":0`, `"run":3`))
  play(edit drill, none, 1, 2)
  expect drill.profile.has_cleared_gaps() and drill.case.question.rank == :trainee
  play(edit drill, none, 11, 3)
  expect drill.profile.is_signed_off()
}

test "a case takes one answer, and can't be skipped" {
  var drill = Drill(1)
  first = drill.case
  drill.advance(2)
  expect drill.case == first

  drill.answer(first, none)
  answered = drill
  drill.answer(first, first.question.timeline.value(Version { period: 0, stage: :final }))
  expect drill == answered and drill.profile.answered == 1
}

test "an answer to a case that has gone is ignored" {
  var drill = Drill(1)
  first = drill.case
  play(edit drill, none, 1, 2)
  drill.answer(first, none)
  expect drill.attempt() is none and drill.profile.answered == 1
}

test "a long drill keeps its latest cases and all of its counts, and reads back" {
  var drill = Drill(1)
  play(edit drill, none, 103, 2)
  expect drill.attempts.map(attempt => attempt.case.number) == List.filled_by(100, i => i + 4)
  expect drill.profile.right == 103
  expect json.try_decode<Drill>(json.encode(drill)) == drill
}

test "whichever digit of a save is damaged, what's read has each answer with its own case" {
  var drill = Drill(1)
  play(edit drill, none, 2, 2)
  if each(false, true) { drill.answer(copy drill.case, none) }

  text = json.encode(drill)
  for at, byte in text.bytes {
    if not byte.is_digit() { continue }
    for digit in 0..=3 {
      loaded = json.try_decode<Drill>("{text[..at]}{digit}{text[at + 1..]}") else continue
      expect loaded.attempt()?.case == if loaded.is_answered() { some(loaded.case) } else { none }
      expect Set.of(loaded.attempts.map(it => it.case.number)).size == loaded.attempts.size
    }
  }
}
