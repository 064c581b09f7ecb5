// An analyst's audits: the one that's being worked on, and those that have been handed in.
import json { Json }
import ./audit { Audit, RowIndex }
import ./invent_audit { invent_audit }
import ./methods { Method }
import ./report { Draft, Report, RowChoice, offers }

pub const reports_kept = 20
pub const passes_needed = 3

// One of an audit's seven choices.
pub type Choice = row(RowIndex, RowChoice) | method(Method)

// There's no draft before the first audit is dealt, or between handing one in and the next.
pub type Audits {
  pub readonly draft: Draft? = none,
  pub readonly reports: List<Report> = [],
  pub readonly handed_in: Size = 0,
  pub readonly passed: Size = 0,
}
  // Every earlier audit was handed in, and none was counted twice.
  claim if @draft is some(open) { open.audit.number == @handed_in + 1 }
  claim @passed <= @handed_in and @reports.size == min(@handed_in, reports_kept)
  claim every at, report in @reports { report.audit.number == @handed_in - @reports.size + at + 1 }

pub Audits is Json

pub fn Audits.new() -> Audits { Audits {} }

pub fn Audits.deal(edit self, seed: Size) {
  // An audit that's open can't be skipped, and nothing in a new one is chosen.
  claim if (old @draft) is not none { identical(self, old self) }
  claim if (old @draft) is none {
    @draft is some(dealt)
      and dealt.named is none
      and every choice in dealt.choices { choice is none }
  }

  claim identical(self, Audits { ..old self, draft: @draft })

  if @draft is none { @draft = Draft { audit: invent_audit(@handed_in + 1, seed) } }
}

// `seen` is the audit that was on the screen, which another tab may have handed in.
pub fn Audits.choose(edit self, seen: Audit, choice: Choice) {
  claim identical(self, Audits { ..old self, draft: @draft })
    and @draft?.audit == (old @draft)?.audit
  claim if (old @draft)?.audit != seen { identical(self, old self) }

  // It makes the one choice, and leaves the other six.
  claim if (old @draft) is some(was) and was.audit == seen and @draft is some(now) {
    match choice {
      :method(method) => now.named == method and now.choices == was.choices
      :row(chosen, row_choice) => now.named == was.named and every index in 0..6 {
        now.choices[index]
          == (if index == chosen and offers(seen, row_choice) {
            some(row_choice)
          } else {
            was.choices[index]
          })
      }
    }
  }

  var draft = @draft else return
  if draft.audit != seen { return }
  match choice {
    :row(index, row_choice) => if offers(seen, row_choice) { draft.choices[index] = row_choice }
    :method(method) => draft.named = method
  }

  @draft = draft
}

// Only the choices that were on the screen can be handed in. Gives none if nothing was.
pub fn Audits.hand_in(edit self, seen: Draft) -> Report? {
  claim result == if old @draft == seen { seen.finished() } else { none }
  claim if result is none { identical(self, old self) }
  claim if result is some(made) {
    @draft is none
      and @handed_in == old @handed_in + 1
      and @passed == old @passed + (if made.is_passed() { 1 } else { 0 })
      and @reports == (old @reports)[if (old @reports).size < 20 { 0 } else { 1 }..] + [made]
  }

  if @draft != seen { return none }
  report = try seen.finished()
  @draft = none
  @handed_in += 1
  if report.is_passed() { @passed += 1 }
  @reports.push(report)
  if @reports.size > reports_kept { _ = @reports.remove(0) }
  report
}

// How many more have to pass in a row before the last three all have.
pub fn Audits.passes_to_go(self) -> Int {
  claim 0 <= result <= 3
  claim (result == 0)
    == (@handed_in >= 3 and every back in 1..=3 { @reports[@reports.size - back].is_passed() })

  for run in 0..passes_needed {
    if run == @reports.size or not @reports[@reports.size - 1 - run].is_passed() {
      return passes_needed - run
    }
  }

  0
}
