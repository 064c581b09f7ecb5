// The drill that's under way, which is saved in the browser and shared by its tabs.
import storage
import ./rules/audit { Audit }
import ./rules/audits { Choice }
import ./rules/drill { Case, Drill }
import ./rules/report { Draft }

// Everyone's first case is the same one, so that reloading before an answer doesn't change it.
pub const first_seed = 2

live saved = storage.slot("drill", Drill(first_seed))

pub live drill = @saved.value

// A new drill then stands in, and the next save moves the old text to the key "drill.unread".
pub live is_unreadable = @saved.is_unreadable

pub fn answer(seen: Case, pick: Int?) { @saved.change(it => it.answer(seen, pick)) }

pub fn advance() {
  seed = new_seed()
  @saved.change(it => it.advance(seed))
}

pub fn deal_audit() {
  seed = new_seed()
  @saved.change(it => it.deal_audit(seed))
}

pub fn choose_in_audit(seen: Audit, choice: Choice) {
  @saved.change(it => it.choose_in_audit(seen, choice))
}

pub fn hand_in_audit(seen: Draft) { @saved.change(it => it.hand_in_audit(seen)) }

pub fn start_over() { @saved.set(Drill(new_seed())) }

pub fn new_seed() -> Size { Random.below(1_000_000_000) }
