// Whole drills, played by analysts who take one shortcut or none, and make no other mistake.
import random
import ./shortcuts { Shortcut }

// The cases after which the analyst stood signed off. Case n is left with the seed 7n − 6.
fn signed_off_at(shortcut: Shortcut?, cases: Int) -> List<Int> {
  var drill = Drill(0), numbers = List<Int>()
  for number in 1..=cases {
    question = drill.case.question
    pick = if shortcut is some(taken) { taken.pick(question) } else { question.answer() }
    drill.answer(copy drill.case, pick)
    if drill.profile.is_signed_off() { numbers.push(number) }
    drill.advance(7 * number - 6)
  }

  numbers
}

test "a hundred cases with the same shortcut bring no sign-off" {
  expect Shortcut.all.map(shortcut => signed_off_at(shortcut, 100).first())
    == [none, none, none, none]
}

test "no seeds bring a sign-off to an analyst who takes a shortcut" (
  shortcut: Shortcut,
  seed: u32,
) {
  var drill = Drill(seed), rng = random.new(seed)
  for _ in 0..60 {
    drill.answer(copy drill.case, shortcut.pick(drill.case.question))
    expect not drill.profile.is_signed_off()
    drill.advance(rng.below(1_000_000_000))
  }
}

test "an analyst who's always right is signed off at a case from 12 to 16, and stays so" {
  numbers = signed_off_at(none, 100)
  expect 12 <= numbers[0] <= 16 and numbers.size == 101 - numbers[0]
}

// Going by the printed times only counts as caught on a clock that's behind.
test "after twelve right answers, each case catches a shortcut that none has caught yet" (
  seed: u32,
) {
  var drill = Drill(seed), rng = random.new(seed), uncaught = List<Shortcut>()
  uncaught.extend(Shortcut.all)
  while not drill.profile.is_signed_off() {
    (case, before) = (copy drill.case, uncaught.size)
    uncaught.retain(
      shortcut => shortcut.pick(case.question) == case.question.answer()
        or (shortcut == :printed_times and case.question.vendor_offset > 0)
    )
    expect case.number <= 12 or uncaught.size < before
    drill.answer(case, case.question.answer())
    drill.advance(rng.below(1_000_000_000))
  }

  expect uncaught.is_empty() and 12 <= drill.profile.answered <= 16
}

test "an analyst who only corrects a clock that's ahead is signed off in none of 400 drills" {
  var signed_off = 0
  for seed in 0..400 {
    var drill = Drill(seed), rng = random.new(seed)
    while drill.profile.answered < 60 and not drill.profile.is_signed_off() {
      question = drill.case.question
      is_behind = question.vendor_offset < 0
      pick = if is_behind { Shortcut.printed_times.pick(question) } else { question.answer() }
      drill.answer(copy drill.case, pick)
      drill.advance(rng.below(1_000_000_000))
    }

    if drill.profile.is_signed_off() { signed_off += 1 }
  }

  expect signed_off == 0
}
