// An analyst's choices in an audit, and how they're marked once they're handed in.
import json { Json }
import ./audit { Audit, RowIndex, row_count }
import ./checks { Check }
import ./methods { Method }
import ./question { Verdict }
import ./timeline { Stage }

// What the analyst does with the colleague's value in one row.
pub type RowChoice = keep | replace(Int?)
pub RowChoice is Json

// An audit that's being worked on. Whatever is none hasn't been chosen yet.
pub data Draft {
  audit: Audit,
  choices: [RowChoice?; row_count] = [none; row_count],
  named: Method? = none,
} where choices.all(choice => choice is none or offers(audit, choice else :keep))

pub Draft is Json

pub fn offers(audit: Audit, choice: RowChoice) -> Bool {
  match choice {
    :replace(some(value)) => audit.sheet.timeline.source_of(value) is not none
    else => true
  }
}

pub fn Draft.rows_left(self) -> List<RowIndex> {
  claim every index in 0..6 { result.has(index) == (@choices[index] is none) }

  var left = List<RowIndex>()
  for index in 0..row_count {
    if @choices[index] is none { left.push(index) }
  }

  left
}

// Gives none until all seven choices are made.
pub fn Draft.finished(self) -> Report? {
  claim (result is none) == (@named is none or any index in 0..6 { @choices[index] is none })
  claim if result is some(report) {
    report.audit == @audit
      and report.named == @named
      and every index in 0..6 { report.choices[index] == @choices[index] }
  }

  var choices = [RowChoice.keep; row_count]
  for index in 0..row_count { choices[index] = try @choices[index] }
  Report { audit: @audit, choices, named: try @named }
}

// An audit that has been handed in.
pub data Report { audit: Audit, choices: [RowChoice; row_count], named: Method }
  where choices.all(choice => offers(audit, choice))

pub Report is Json

// The value that the analyst kept or put in.
pub fn Report.pick(self, index: RowIndex) -> Int? {
  match @choices[index] {
    :keep => @audit.used(index)
    :replace(pick) => pick
  }
}

pub fn Report.verdicts(self) -> List<Verdict> {
  claim result.size == 6
  claim every index in 0..6 {
    result[index] == @audit.sheet.question(index).judge(@pick(index))
  }

  List.filled_by(row_count, index => @audit.sheet.question(index).judge(@pick(index)))
}

pub fn Report.is_passed(self) -> Bool {
  claim result
    == (@named == @audit.method
      and every index in 0..6 { @pick(index) == @audit.sheet.question(index).answer() })

  // In an audit that passes, a row holds a value only if it's the requested period's and was out...
  claim every index in 0..6 {
    question = @audit.sheet.question(index)
    if result and @pick(index) is some(value) {
      any stage: Stage {
        value == question.value_of(stage)
          and question.period().released(stage).is_before(question.decision)
      }
    }
  }

  // ...and no row passes over a release that was out, for an older one or for nothing.
  claim every index in 0..6 {
    question = @audit.sheet.question(index)
    every out: Stage {
      if result and question.period().released(out).is_before(question.decision) {
        any held: Stage {
          Int(held) >= Int(out) and @pick(index) == question.value_of(held)
        }
      }
    }
  }

  @named == @audit.method and @verdicts().all(verdict => verdict == :right)
}

pub fn Report.misses(self, check: Check) -> Bool {
  claim result == any index in 0..6 {
    check.mark_for(@audit.sheet.question(index), @pick(index)) == :missed
  }

  for index in 0..row_count {
    if check.is_missed_by(@audit.sheet.question(index), @pick(index)) { return true }
  }

  false
}
