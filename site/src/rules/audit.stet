// A colleague's backtest: six decisions on one vendor's records, and the values that were used.
import json { Json }
import ./calendar { Stamp }
import ./habits { Habit }
import ./methods { Method }
import ./metrics { Metric }
import ./question { ClockOffset, Question }
import ./timeline { Timeline }

pub const row_count = 6

// A position in the table, which the page shows as one more.
pub type RowIndex = Int where 0 <= it < row_count

pub data Row { asked: Size, decision: Stamp, gap: Habit }
pub Row is Json

// The table before any value is filled in.
pub data Worksheet {
  publisher: Text,
  metric: Metric,
  timeline: Timeline,
  vendor_offset: ClockOffset,
  rows: [Row; row_count],
}
  where rows.all(
    row => row.asked < timeline.periods.size
      and row.gap.is_caught_at(timeline.periods[row.asked], row.decision)
  )

pub Worksheet is Json

// A row as the drill would ask it.
pub fn Worksheet.question(self, index: RowIndex) -> Question {
  claim result.timeline == @timeline and result.vendor_offset == @vendor_offset
  claim result.asked == @rows[index].asked and result.decision == @rows[index].decision

  row = @rows[index]
  Question {
    publisher: @publisher,
    metric: @metric,
    timeline: @timeline,
    asked: row.asked,
    decision: row.decision,
    gap: row.gap,
    rank: :senior,
    vendor_offset: @vendor_offset,
  }
}

// The rows share their records, but each row's question shuffles them in its own way. An audit has
// one listing of them, which is the first row's, for the vendor's records and every row's choices.
pub fn Worksheet.listing(self) -> Question { @question(0) }

pub fn Worksheet.filled_by(self, method: Method) -> List<Int?> {
  List.filled_by(row_count, index => method.pick(@question(index)))
}

// No other method gives the same six values.
pub fn Worksheet.singles_out(self, method: Method) -> Bool {
  claim result == every other: Method {
    other == method or any index in 0..6 {
      other.pick(@question(index)) != method.pick(@question(index))
    }
  }

  values = @filled_by(method)
  Method.all.all(other => other == method or @filled_by(other) != values)
}

pub data Audit { number: Size, sheet: Worksheet, method: Method } where sheet.singles_out(method)
pub Audit is Json

// The value that the colleague used in a row, or none if they used nothing.
pub fn Audit.used(self, index: RowIndex) -> Int? { @method.pick(@sheet.question(index)) }

// Of the nine methods, the colleague's gives all six values in the table, and no other does.
pub proof fn exactly_one_method_gives_the_table(audit: Audit, method: Method) {
  claim (method == audit.method) == every index in 0..6 {
    method.pick(audit.sheet.question(index)) == audit.used(index)
  }
}
