// Where things go along a drawing, as a percentage of its width.
import ./calendar { Day, date_of }
import ./timeline { Timeline }

pub data Axis { start: Int, end: Int } where start < end

pub fn Axis.percent(self, at: Int) -> F64 { F64(at - @start) * 100.0 / F64(@end - @start) }

pub fn Axis.width(self, from: Int, to: Int) -> F64 { @percent(to) - @percent(from) }

// The minutes of a day in which anything is released or decided.
pub const working_day = Axis { start: 6 * 60, end: 20 * 60 }

// The days of a timeline, with a fifth as many again on the right for the last value's label.
pub fn days_of(timeline: Timeline) -> Axis {
  start = timeline.periods.map(period => period.first_day).min() else panic("no periods")
  last = timeline.periods.map(period => period.final.day).max() else panic("no periods")
  Axis { start, end: last + (last - start) / 5 }
}

// A month that has barely begun at the end is left out, since its name wouldn't fit.
pub fn month_starts(days: Axis) -> List<Day> {
  var starts = List<Day>()
  for day in days.start..days.end {
    if date_of(day).day == 1 and days.percent(day) < 93.0 { starts.push(day) }
  }

  starts
}
