// What a sign-off promises, proved of whole drills with any seeds. The page calls none of this.
import ./checks { Check }
import ./drill { Drill }

// A new drill, after an analyst has taken the same shortcut in one case for each seed.
pub fn play_with_shortcut(check: Check, first_seed: Size, seeds: [Size]) -> Drill {
  claim not result.profile.is_signed_off()

  var drill = Drill(first_seed)
  for seed in seeds {
    invariant drill.profile.mark(check) != :passed

    drill.answer(copy drill.case, check.shortcut_pick(drill.case.question))
    drill.advance(seed)
  }

  drill
}
