// The checks that a sign-off needs. Each is for a shortcut that gives the right answer in most
// cases, so that an analyst could clear every gap without giving it up.
import json { Json }
import ./calendar { market_close }
import ./question { Question }
import ./timeline { Version }

pub table Check   | title: Str {
  vendor_clock    | "Vendor's clock"
  same_minute     | "Same minute"
  evening_release | "Evening release"
  right_period    | "Right period"
}

pub Check is Json

pub type Mark = untested | passed | missed
pub Mark is Json

pub fn Check.is_tested_by(self, question: Question) -> Bool {
  @shortcut_pick(question) != question.answer()
}

pub fn Check.is_missed_by(self, question: Question, pick: Int?) -> Bool {
  if self == :right_period { return question.judge(pick) == :wrong_period }
  @is_tested_by(question) and pick == @shortcut_pick(question)
}

// The mark that a pick earns, or none if it leaves the check as it was.
pub fn Check.mark_for(self, question: Question, pick: Int?) -> Mark? {
  if @is_missed_by(question, pick) { return :missed }
  if @is_tested_by(question) and pick == question.answer() { :passed } else { none }
}

// What an analyst who takes this check's shortcut picks: the newest record that it lets through.
// If two came out in the same minute, that's the requested period's.
pub fn Check.shortcut_pick(self, question: Question) -> Int? {
  timeline = question.timeline
  newest = try timeline.versions()
    .filter(record => @lets_through(question, record))
    .max_by(record => (timeline.released(record).in_minutes(), record.period == question.asked))
  timeline.value(newest)
}

fn Check.lets_through(self, question: Question, record: Version) -> Bool {
  (released, decision) = (question.timeline.released(record), question.decision)
  is_asked = record.period == question.asked
  is_that_evening = released.day == decision.day and released.minute >= market_close
  match self {
    :vendor_clock => is_asked and question.on_vendor_clock(released).is_before(decision)
    :same_minute => is_asked and not decision.is_before(released)
    :evening_release => is_asked and released.is_before(decision) and not is_that_evening
    :right_period => released.is_before(decision)
  }
}
