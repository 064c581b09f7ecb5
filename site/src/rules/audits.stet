// An analyst's audits: the one that's being worked on, and those that have been handed in.
import json { Json }
import ./audit { Audit, RowIndex }
import ./invent_audit { invent_audit }
import ./methods { Method }
import ./report { Choice, Draft, Report, offers }

pub const reports_kept = 20
pub const passes_needed = 3

// One of an audit's seven choices.
pub type Finding = row(RowIndex, Choice) | method(Method)

// There's no draft before the first audit is dealt, or between handing one in and the next.
pub type Audits {
  pub readonly draft: Draft? = none,
  pub readonly reports: List<Report> = [],
  pub readonly handed_in: Size = 0,
  pub readonly passed: Size = 0,
}
  // Every earlier audit was handed in, and none was counted twice.
  claim if @draft is some(open) { open.audit.number == @handed_in + 1 }
  claim @passed <= @handed_in and @reports.size == min(@handed_in, reports_kept)
  claim every at, report in @reports { report.audit.number == @handed_in - @reports.size + at + 1 }

pub Audits is Json

pub fn Audits.new() -> Audits { Audits {} }

pub fn Audits.deal(edit self, seed: Size) {
  if @draft is none { @draft = Draft { audit: invent_audit(@handed_in + 1, seed) } }
}

// `seen` is the audit that was on the screen, which another tab may have handed in.
pub fn Audits.choose(edit self, seen: Audit, finding: Finding) {
  var draft = @draft else return
  if draft.audit != seen { return }
  match finding {
    :row(index, choice) => if offers(seen, choice) { draft.choices[index] = choice }
    :method(method) => draft.named = method
  }

  @draft = draft
}

// Only the choices that were on the screen can be handed in. Gives none if nothing was.
pub fn Audits.hand_in(edit self, seen: Draft) -> Report? {
  if @draft != seen { return none }
  report = try seen.finished()
  @draft = none
  @handed_in += 1
  if report.is_passed() { @passed += 1 }
  @reports.push(report)
  if @reports.size > reports_kept { _ = @reports.remove(0) }
  report
}

// How many more have to pass in a row before the last three all have.
pub fn Audits.passes_to_go(self) -> Int {
  for run in 0..passes_needed {
    if run == @reports.size or not @reports[@reports.size - 1 - run].is_passed() {
      return passes_needed - run
    }
  }

  0
}
