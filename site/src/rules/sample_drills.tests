// Drills that are under way, which several files' tests share.
import json { Json }
import ./audit { Audit, Worksheet }
import ./checks { Check, Mark }
import ./drill { Case, Drill }
import ./habits { Habit }
import ./methods { Method }
import ./profile { Reason, Tally }
import ./question { Question }
import ./report { Draft, RowChoice }
import ./samples { worksheet }

pub fn answer_cases(edit drill: Drill, cases: Size) {
  for _ in 0..cases {
    drill.answer(copy drill.case, drill.case.question.answer())
    drill.advance(drill.profile.answered + 1)
  }
}

// A drill after this many right answers, with the next case waiting.
pub fn after_right_answers(cases: Size) -> Drill {
  var drill = Drill(1)
  answer_cases(edit drill, cases)
  drill
}

// A drill that's on its second case.
pub fn second_case(seed: Size, is_answered: Bool) -> Drill {
  var made = Drill(seed)
  made.answer(copy made.case, none)
  made.advance(seed + 1)
  if is_answered { made.answer(copy made.case, none) }
  made
}

// The drill's current case is this question, as if it had been dealt for this reason.
pub fn with_case(drill: Drill, question: Question, reason: Reason) -> Drill {
  case = json.encode(Case { number: drill.case.number, question, reason })
  json.decode<Drill>(json.encode(drill).replace(json.encode(drill.case), case))
}

pub fn with_mark(drill: Drill, check: Check, mark: Mark) -> Drill {
  with_edited_profile(drill, profile => profile.marks[Int(check)] = mark)
}

// As if this gap had had just these cases, and each had been answered rightly.
pub fn with_run(drill: Drill, gap: Habit, run: Size) -> Drill {
  tally = Tally { seen: run, passed: run, run }
  with_edited_profile(drill, profile => profile.tallies[Int(gap)] = tally)
}

// A Profile's tallies and marks are private, so a test sets them by way of the save.
data SavedProfile { tallies: [Tally; 4], marks: [Mark; 4], rest: json.Unknown }
SavedProfile is Json

fn with_edited_profile(drill: Drill, change: fn(edit SavedProfile)) -> Drill {
  saved = json.encode(drill.profile)
  var profile = json.decode<SavedProfile>(saved)
  change(edit profile)
  json.decode<Drill>(json.encode(drill).replace(saved, json.encode(profile)))
}

// The next audit is on the sample worksheet, as if it had been dealt.
pub fn with_sample_audit(drill: Drill, method: Method, sheet: Worksheet = worksheet()) -> Drill {
  var dealt = copy drill
  dealt.deal_audit(0)
  invented = draft_of(dealt).audit
  sample = json.encode(Audit { number: invented.number, sheet, method })
  json.decode<Drill>(json.encode(dealt).replace(json.encode(invented), sample))
}

pub fn draft_of(drill: Drill) -> Draft { drill.audits.draft else panic("no audit is open") }

pub fn hand_in(edit drill: Drill, choices: [RowChoice], named: Method) {
  audit = draft_of(drill).audit
  for index, choice in choices { drill.choose_in_audit(audit, :row(index, choice)) }
  drill.choose_in_audit(audit, :method(named))
  drill.hand_in_audit(draft_of(drill))
}

pub fn right_choices(audit: Audit) -> List<RowChoice> {
  List.filled_by(6, index => RowChoice.replace(audit.sheet.question(index).answer()))
}

// Deals an audit and mends every row. It fails, if it's to, by the method alone.
pub fn do_audit(edit drill: Drill, passes: Bool) {
  drill.deal_audit(drill.audits.handed_in)
  audit = draft_of(drill).audit
  wrong = Method.all[(Int(audit.method) + 1) % 9]
  hand_in(edit drill, right_choices(audit), if passes { audit.method } else { wrong })
}
