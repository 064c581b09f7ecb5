import ./drill { Drill }
import ./sample_drills {
  after_right_answers, answer_cases, do_audit, draft_of, hand_in, with_sample_audit,
}

test "audits open at the eighth right answer, and one that's dealt can't be skipped" {
  var drill = after_right_answers(7)
  drill.deal_audit(1)
  expect drill.audits == Audits()

  answer_cases(edit drill, 1)
  drill.deal_audit(1)
  dealt = draft_of(drill)
  answer_cases(edit drill, 1)
  drill.deal_audit(2)
  drill.hand_in_audit(dealt)
  expect draft_of(drill) == dealt and drill.audits.handed_in == 0
}

test "an audit is handed in once, and late choices reach neither it nor the next" {
  var drill = with_sample_audit(after_right_answers(16), :final_revision)
  audit = draft_of(drill).audit
  seen = Draft { audit, choices: [RowChoice.keep; 6], named: :sound }
  hand_in(edit drill, [RowChoice.keep; 6], :sound)
  if each(false, true) { drill.deal_audit(1) }

  before = drill
  drill.choose_in_audit(audit, :row(0, :keep))
  drill.choose_in_audit(audit, :method(:sound))
  drill.hand_in_audit(seen)
  expect drill == before and drill.profile.tally(:final_revision).slips == 1
}

test "a value that no record has can't be put in" {
  var drill = with_sample_audit(after_right_answers(8), :sound)
  drill.choose_in_audit(draft_of(drill).audit, :row(0, :replace(7)))
  expect draft_of(drill).rows_left().size == 6
}

test "the current case stays, and the next is dealt by the audit's slips" {
  var drill = after_right_answers(16)
  while drill.case.question.gap != :period_end { answer_cases(edit drill, 1) }
  drill.answer(copy drill.case, drill.case.question.answer())
  drill = with_sample_audit(drill, :final_revision)
  before = drill
  hand_in(edit drill, [RowChoice.keep; 6], :sound)
  expect drill.case == before.case and drill.attempt() == before.attempt()

  drill.advance(1)
  expect drill.case.question.gap == :final_revision and drill.case.reason == :aimed(1)
}

test "an auditor has a sign-off and three passes in a row, and comes back with the sign-off" {
  var drill = after_right_answers(16), was_auditor = List<Bool>()
  for passes in [true, false, true, true, true] {
    do_audit(edit drill, passes)
    was_auditor.push(drill.is_auditor())
  }

  expect was_auditor == [false, false, false, false, true]
  expect (drill.audits.passed, drill.audits.handed_in) == (4, 5)

  question = drill.case.question
  drill.answer(
    copy drill.case,
    Method.all.map(it => it.pick(question)).first_where(pick => pick != question.answer())
      else panic("no wrong pick"),
  )
  while not drill.profile.is_signed_off() {
    expect not drill.is_auditor()
    answer_cases(edit drill, 1)
  }

  expect drill.is_auditor()
  do_audit(edit drill, false)
  expect drill.profile.is_signed_off() and not drill.is_auditor()
}

test "three passes earn a senior with a gap left nothing yet" {
  var drill = after_right_answers(11)
  before = drill.profile
  for _ in 0..3 { do_audit(edit drill, true) }
  expect drill.profile == before and before.gaps_left().size == 1 and not drill.is_auditor()
}

test "the last 20 audits are kept, all are counted, and they read back" {
  var drill = after_right_answers(8)
  for number in 1..=21 { do_audit(edit drill, number != 1) }
  expect drill.audits.reports.map(it => it.audit.number) == List.filled_by(20, at => at + 2)
  expect (drill.audits.passed, drill.audits.handed_in) == (20, 21)
  expect json.try_decode<Drill>(json.encode(drill)) == drill
}
