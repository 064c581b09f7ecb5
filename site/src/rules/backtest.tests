import ./samples { at, day, first_quarter, second_quarter }

// The quarter looks good at first, and is revised to a miss on the evening of 30 May. Each change
// has its own digit, so a total shows which way each session was traded.
fn small_market(surprises: [Int; 3]) -> Market {
  Market {
    quarters: [Quarter { period: first_quarter(), surprises }],
    sessions: [
      Session { day: day("2019-03-29"), change: 1 },
      Session { day: day("2019-04-10"), change: 10 },
      Session { day: day("2019-05-10"), change: 100 },
      Session { day: day("2019-05-30"), change: 1000 },
      Session { day: day("2019-08-07"), change: 10_000 },
    ],
  }
}

test "each way of reading the figures trades differently" {
  market = small_market([5, -3, -8])
  expect run(market, none) == Backtest { habit: none, profits: [0, 0, 100, 1100, -8900], peeks: 0 }
  expect run(market, :period_end).profits == [0, 10, 110, 1110, -8890]
  expect run(market, :after_close).profits == [0, 0, 100, -900, -10_900]
  expect run(market, :final_revision).profits == [0, -10, -110, -1110, -11_110]
  expect Habit.all.map(habit => run(market, habit).peeks) == [1, 3, 1, 0]
}

test "revisions that are still to come can't change an honest test" (revised: i8, final: i8) {
  expect run(small_market([5, revised, final]), none).profits[..4] == [0, 0, 100, 1100]
}

test "the honest test leaves a release at the close, and doesn't fall back on an older quarter" {
  tied = Period { ..first_quarter(), revised: at("2019-05-30", 16, 0) }
  market = Market {
    quarters: [
      Quarter { period: tied, surprises: [5, -3, -8] },
      Quarter { period: second_quarter(), surprises: [2, 2, 2] },
    ],
    sessions: [
      Session { day: day("2019-05-30"), change: 1 },
      Session { day: day("2019-06-28"), change: 10 },
      Session { day: day("2019-07-01"), change: 100 },
      Session { day: day("2019-07-24"), change: 1000 },
    ],
  }

  expect run(market, none).profits == [1, -9, -9, 991]
  expect run(market, :after_close).peeks == 1
}

expect run(small_market([0, 0, 0]), none).profit() == 0
expect run(Market { quarters: [], sessions: [] }, none).profit() == 0
