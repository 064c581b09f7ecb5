// Draws each backtest's running profit as a line.
import ../rules/axis { Axis }
import ../rules/backtest { Backtest }
import ../rules/market { first_year, years }

const dollars_per_gridline = 5000

// A point for each week is as much as the chart has room for.
const sessions_per_point = 5

pub fn dollars(amount: Int) -> Text {
  sign = if amount < 0 { "−" } else if amount > 0 { "+" } else { "" }
  "{sign}${amount.abs().with_commas()}"
}

pub fn line_name(backtest: Backtest) -> Literal {
  match backtest.habit {
    none => "honest"
    some(habit) => habit.name
  }
}

// `picked` is the position of a backtest whose line stands out from the rest.
pub view ProfitChart(backtests: List<Backtest>, picked: Int?) {
  live scale = profit_axis(backtests)

  <div class="chart" role="img" aria-label="Running profit of each backtest, over {years} years">
    for amount in @scale.start..=@scale.end by dollars_per_gridline {
      <span class="gridline" class.zero={amount == 0} style.bottom="{@scale.percent(amount)}%">
        <span>{dollars(amount)}</span>
      </span>
    }
    for year in 0..years by 2 {
      <span class="year" style.left="{100 * year / years}%">"{first_year + year}"</span>
    }
    <svg viewBox="0 0 100 100" preserveAspectRatio="none">
      for position, backtest in backtests key line_name(backtest) {
        <polyline
          class="line {line_name(backtest)}"
          class.faded={picked is not none and picked != position}
          points={points(backtest.profits, @scale)}
        />
      }
    </svg>
  </div>
}

// The axis always has zero on it, and ends on gridlines.
fn profit_axis(backtests: [Backtest]) -> Axis {
  profits = backtests.flat_map(backtest => backtest.profits) + [0, 1]
  Axis {
    start: (profits.min() else 0).floor_div(dollars_per_gridline) * dollars_per_gridline,
    end: (profits.max() else 1).ceil_div(dollars_per_gridline) * dollars_per_gridline,
  }
}

fn points(profits: [Int], scale: Axis) -> Text {
  sessions = Axis { start: 0, end: profits.size - 1 }
  var drawn = List<Text>()
  for index, profit in profits {
    if index % sessions_per_point != 0 and index != sessions.end { continue }
    drawn.push(
      "{sessions.percent(index).to_fixed(2)},{(100.0 - scale.percent(profit)).to_fixed(2)}"
    )
  }

  drawn.join(" ")
}

expect [-1250, 0, 54].map(dollars) == ["−$1,250", "$0", "+$54"]

test "a line runs from the first session to the last, with gains upward" {
  backtest = Backtest { habit: none, profits: [0, 1, 1, 1, 1, -2500, 1, 1, 12_000], peeks: 0 }
  scale = profit_axis([backtest])
  expect scale == Axis { start: -5000, end: 15_000 }
  expect points(backtest.profits, scale) == "0.00,75.00 62.50,87.50 100.00,15.00"
}
