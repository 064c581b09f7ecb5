// Whole drills, played by analysts who take one shortcut or none, and make no other mistake.
import random
import ./drill { Case }
import ./shortcuts { Shortcut }

// A case, and whether the analyst stood signed off once they had answered it.
data Turn { case: Case, is_signed_off: Bool }

// A new drill has one turn for each of the seeds, which deals the case after it.
fn play(first_seed: Size, seeds: [Size], pick: fn(Question) -> Int?) -> List<Turn> {
  var drill = Drill(first_seed), turns = List<Turn>()
  for seed in seeds {
    case = copy drill.case
    drill.answer(case, pick(case.question))
    turns.push(Turn { case, is_signed_off: drill.profile.is_signed_off() })
    drill.advance(seed)
  }

  turns
}

// The numbers of the cases after which the analyst stood signed off.
fn signed_off_at(turns: [Turn]) -> List<Size> {
  turns.filter(turn => turn.is_signed_off).map(turn => turn.case.number)
}

fn hundred_seeds() -> List<Size> { List.filled_by(100, turn => 7 * turn + 1) }

fn drawn_seeds(seed: Size, count: Size) -> List<Size> {
  var rng = random.new(seed)
  List.filled_by(count, _ => rng.below(1_000_000_000))
}

test "a hundred cases with the same shortcut bring no sign-off" {
  shortcut = each(Shortcut.all)
  expect signed_off_at(play(0, hundred_seeds(), question => shortcut.pick(question))) == []
}

test "no seeds bring a sign-off to an analyst who takes a shortcut" (
  shortcut: Shortcut,
  seed: u32,
) {
  expect signed_off_at(play(seed, drawn_seeds(seed, 60), question => shortcut.pick(question))) == []
}

test "an analyst who's always right is signed off at a case from 12 to 16, and stays so" {
  numbers = signed_off_at(play(0, hundred_seeds(), question => question.answer()))
  expect 12 <= numbers[0] <= 16 and numbers.size == 101 - numbers[0]
}

// Going by the printed times only counts as caught on a clock that's behind.
test "after twelve right answers, each case catches a shortcut that none has caught yet" (
  seed: u32,
) {
  turns = play(seed, drawn_seeds(seed, 16), question => question.answer())
  needed = signed_off_at(turns).first() else panic("no sign-off in 16 cases")
  var uncaught = List<Shortcut>()
  uncaught.extend(Shortcut.all)
  for turn in turns[..needed] {
    (question, before) = (turn.case.question, uncaught.size)
    uncaught.retain(
      shortcut => shortcut.pick(question) == question.answer()
        or (shortcut == :printed_times and question.vendor_offset > 0)
    )
    expect turn.case.number <= 12 or uncaught.size < before
  }

  expect uncaught.is_empty() and 12 <= needed <= 16
}

fn trusting_a_clock_behind(question: Question) -> Int? {
  if question.vendor_offset < 0 { Shortcut.printed_times.pick(question) } else { question.answer() }
}

test "an analyst who only corrects a clock that's ahead is signed off in none of 400 drills" {
  for seed in 0..400 {
    expect signed_off_at(play(seed, drawn_seeds(seed, 60), trusting_a_clock_behind)) == []
  }
}
