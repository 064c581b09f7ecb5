// Whole drills, played by analysts who take one shortcut and make no other mistake.
import random
import ./shortcuts { Shortcut }

// The cases after which the analyst stood signed off. Case n is left with the seed 7n − 6.
fn signed_off_at(shortcut: Shortcut, cases: Int) -> List<Int> {
  var drill = Drill(0), numbers = List<Int>()
  for number in 1..=cases {
    drill.answer(copy drill.case, shortcut.pick(drill.case.question))
    if drill.profile.is_signed_off() { numbers.push(number) }
    drill.advance(7 * number - 6)
  }

  numbers
}

test "a hundred cases with the same shortcut bring no sign-off" {
  expect Shortcut.all.map(shortcut => signed_off_at(shortcut, 100).first())
    == [none, none, none, none]
}

test "no seeds bring a sign-off to an analyst who takes a shortcut" (
  shortcut: Shortcut,
  seed: u32,
) {
  var drill = Drill(seed), rng = random.new(seed)
  for _ in 0..60 {
    drill.answer(copy drill.case, shortcut.pick(drill.case.question))
    expect not drill.profile.is_signed_off()
    drill.advance(rng.below(1_000_000_000))
  }
}
