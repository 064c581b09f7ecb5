import ../wording/picks { show_pick }
import ./calendar { is_trading_day }
import ./question { Question }
import ./shortcuts { Shortcut }
import ./timeline { Stage, Version }

// What the sound method and each habit take from the requested period, by README.md's words.
fn slow_picks(question: Question) -> List<Int?> {
  (period, decision) = (question.period(), question.decision)
  out = Stage.all.filter(stage => period.released(stage).in_minutes() < decision.in_minutes())
  stages: List<Stage?> = [
    out.last(),
    if out.is_empty() and decision.day > period.last_day { some(Stage.first) } else { out.last() },
    Stage.final,
    Stage.all.last_where(stage => period.released(stage).day <= decision.day),
    Stage.all.last_where(stage => decision.day - period.released(stage).day > 7),
  ]
  stages.map(it => it.map(stage => question.timeline.value(Version {
    period: question.asked,
    stage,
  })))
}

// The nine tables, in the order of the methods.
fn slow_tables(sheet: Worksheet) -> List<List<Int?>> {
  rows = List.filled_by(6, index => {
    question = sheet.question(index)
    slow_picks(question) + Shortcut.all.map(shortcut => shortcut.pick(question))
  })

  List.filled_by(9, method => rows.map(picks => picks[method]))
}

test "only the colleague's method gives the table, and every faulty one would go wrong" (
  seed: Int,
) {
  audit = invent_audit(1, seed)
  (tables, used) = (slow_tables(audit.sheet), List.filled_by(6, index => audit.used(index)))
  expect Method.all.filter(method => tables[Int(method)] == used) == [audit.method]
  expect tables.count(other => other == tables[0]) == 1
}

test "the rows are in time order on trading days, and cover two periods and all four gaps" (
  seed: Int,
) {
  sheet = invent_audit(1, seed).sheet
  times = sheet.rows.map(row => row.decision.in_minutes())
  expect times == times.sorted() and Set.of(times).size == 6
  expect Set.of(sheet.rows.map(row => row.asked)).size >= 2 and sheet.timeline.periods.size == 3
  expect Set.of(sheet.rows.map(row => row.gap)).size == 4
  for index, row in sheet.rows {
    picks = slow_picks(sheet.question(index))
    wrong = picks.filter(pick => pick != picks[0])
    expect Set.of(wrong).size == wrong.size and picks[1 + Int(row.gap)] != picks[0]
    expect is_trading_day(row.decision.day)
  }
}

test "a new audit's revenue is all in whole millions" {
  sheets =
    List.filled_by(80, seed => invent_audit(1, seed).sheet).filter(it => it.metric == :revenue)
  expect sheets.size >= 5
  for sheet in sheets {
    values = sheet.timeline.all_values()
    expect values.all(value => show_pick(sheet.question(0), value) == "${value / 10}m")
  }
}

test "each method comes about as often as the next, and the clocks and the rows vary" {
  audits = List.filled_by(270, seed => invent_audit(1, seed))
  for method in Method.all {
    expect 15 <= audits.count(audit => audit.method == method) <= 45
  }

  expect Set.of(audits.map(audit => audit.sheet.vendor_offset)) == Set.of([-3, -1, 5])
  for index in 0..6 {
    expect Set.of(audits.map(audit => audit.sheet.rows[index].gap)).size >= 3
  }
}
