// Invents an audit from a seed.
import random { Rng }
import ./audit { Audit, Row, Worksheet, row_count }
import ./calendar { Stamp }
import ./habits { Habit, tells_habits_apart }
import ./invent { invent_periods, invent_timeline, vendor_clocks }
import ./methods { Method }
import ./metrics { Metric }
import ./placing {
  in_the_minute_of_a_release, just_after_an_evening_release, one_of, place_decision,
}
import ./timeline { Period }

// The method is drawn first, so that each is as likely as the next. Its worksheet has to suit a
// sound colleague too, or the records and the decisions alone would tell that some row is wrong.
pub fn invent_audit(number: Size, seed: Int) -> Audit {
  spec sheet = result.sheet
  claim result.number == number and sheet.timeline.periods.size == 3
  claim if sheet.metric == :revenue { sheet.timeline.is_in_steps_of(10) }
  claim every index in 1..6 {
    sheet.rows[index - 1].decision.is_before(sheet.rows[index].decision)
  }

  claim any row in sheet.rows { row.asked != sheet.rows[0].asked }
  claim every gap: Habit {
    any row in sheet.rows { row.gap == gap }
  }

  claim every row in sheet.rows {
    period = sheet.timeline.periods[row.asked]
    row.gap.has_in_gap(period, row.decision) and tells_habits_apart(period, row.decision)
  }

  // Whichever method the colleague followed, each faulty one would have gone wrong somewhere.
  claim every faulty: Method {
    faulty == :sound or any index in 0..6 {
      faulty.pick(sheet.question(index)) != sheet.question(index).answer()
    }
  }

  var rng = random.new(seed)
  method = one_of(Method.all, edit rng)
  loop {
    drawn = draw_worksheet(edit rng) else continue
    if drawn.singles_out(:sound) and drawn.singles_out(method) {
      return Audit { number, sheet: drawn, method }
    }
  }
}

// Gives none if the draw is no good, as when placing one row moves a release that another needed.
fn draw_worksheet(edit rng: Rng) -> Worksheet? {
  metric = one_of(Metric.all, edit rng)
  var periods = invent_periods(metric, :senior, edit rng)
  rows = draw_rows(edit periods, edit rng)
  if not is_fair(periods, rows) { return none }

  Worksheet {
    publisher: one_of(metric.publishers(), edit rng),
    metric,
    timeline: invent_timeline(metric, periods, edit rng),
    vendor_offset: one_of(vendor_clocks, edit rng),
    rows,
  }
}

// The first two rows catch shortcuts that an ordinary decision seldom does.
fn draw_rows(edit periods: [Period], edit rng: Rng) -> [Row; row_count] {
  (tied, late) = (rng.below(periods.size), rng.below(periods.size))
  tie = in_the_minute_of_a_release(edit periods[tied])
  evening = just_after_an_evening_release(edit periods[late], edit rng)
  var rows = [
    Row { asked: tied, decision: tie, gap: :after_close },
    Row { asked: late, decision: evening, gap: :overcaution },
    draw_row(edit periods, :period_end, edit rng),
    draw_row(edit periods, :final_revision, edit rng),
    draw_row(edit periods, one_of(Habit.all, edit rng), edit rng),
    draw_row(edit periods, one_of(Habit.all, edit rng), edit rng),
  ]
  rows.sort_by(row => row.decision.in_minutes())
  rows
}

fn draw_row(edit periods: [Period], gap: Habit, edit rng: Rng) -> Row {
  asked = rng.below(periods.size)
  Row { asked, decision: place_decision(edit periods[asked], gap, :senior, true, edit rng), gap }
}

fn is_fair(periods: [Period], rows: [Row; row_count]) -> Bool {
  for index in 1..row_count {
    if not rows[index - 1].decision.is_before(rows[index].decision) { return false }
  }

  rows.any(row => row.asked != rows[0].asked)
    and Habit.all.all(gap => rows.any(row => row.gap == gap))
    and rows.all(row => row.gap.has_in_gap(periods[row.asked], row.decision))
    and rows.all(row => not shares_a_mistake(periods[row.asked], row.decision))
}

// Two habits lead to the same wrong version.
fn shares_a_mistake(period: Period, decision: Stamp) -> Bool {
  claim result or tells_habits_apart(period, decision)

  Habit.all.any(habit => {
    pick = habit.reads(period, decision)
    pick != period.known_at(decision)
      and Habit.all.any(other => other != habit and other.reads(period, decision) == pick)
  })
}
