// Shows what a peek does to a backtest.
import fields
import icons { Icon }
import extra/data_table
import ../rules/backtest { Backtest, run, stake }
import ../rules/habits { Habit }
import ../rules/market { invent_market }
import ../session
import ./profit_chart { ProfitChart, dollars, line_name }

const readings: List<Habit?> = [some(:after_close), some(:final_revision), some(:period_end), none]

var seed = 0

pub view LabScreen() {
  // Pointing or tabbing to a row picks out its line, for anyone who can't tell the colors apart.
  var picked: Int? = none

  live market = invent_market(@seed)
  live backtests = readings.map(habit => run(@market, habit))

  <div class="screen">
    <header>
      <hgroup>
        <p class="eyebrow">"One idea, four backtests"</p>
        <h2>"This strategy has no edge. Watch it get rich."</h2>
        <p>
          "At each close it stakes ${stake.with_commas()} on an invented company: long if last "
          "quarter beat expectations, and short if it missed. The price takes in each release at "
          "once, so by the time you can know a figure, there's nothing left to earn from it."
        </p>
      </hgroup>
      <button class="primary" on.click={@seed = session.new_seed()}>
        <Icon name={icons.dices}/>"Invent another history"
      </button>
    </header>
    <div class="lab">
      <section class="panel">
        <header><h3>"Running profit"</h3></header>
        <ProfitChart key={@seed} backtests={@backtests} picked={@picked}/>
      </section>
      <section class="panel">
        <header><h3>"After {@market.sessions.size.with_commas()} trading days"</h3></header>
        <Results backtests={@backtests} picked={edit @picked}/>
        <p class="moral">
          "Only the honest test could have been traded, and what it makes or loses is luck. "
          "The rest of the profit was earned with numbers that nobody had yet."
        </p>
      </section>
    </div>
  </div>
}

data Outcome { position: Int, peeks: Int, profit: Int }
Outcome is fields.Fields

view Results(backtests: List<Backtest>, edit picked: Int?) {
  live outcomes = List.filled_by(backtests.size, position => Outcome {
    position,
    peeks: backtests[position].peeks,
    profit: backtests[position].profit(),
  })

  live columns = [
    data_table.column("reading", "How it reads the data", cell_class: "wrap", has_data: false),
    data_table.column("peeks", "Days peeking", sortable: false),
    data_table.column("profit", "Profit", sortable: false),
  ]
  live table = data_table.table(@outcomes, outcome => "{outcome.position}", @columns)

  <data_table.Table table={@table} label="Results" cards={false}>
    view cell(outcome, field) {
      backtest = backtests[outcome.position]
      match field {
        "reading" => <span
          class="reading {line_name(backtest)}"
          tabindex="0"
          on.focus={@picked = outcome.position}
          on.pointerenter={@picked = outcome.position}
          on.blur={@picked = none}
          on.pointerleave={@picked = none}
        >
          <b>{backtest.habit?.title else "Honest"}</b>
          <small>{method(backtest.habit)}</small>
        </span>
        "peeks" => "{outcome.peeks.with_commas()}"
        else => <b>{dollars(outcome.profit)}</b>
      }
    }
  </data_table.Table>
}

table method(habit: Habit?) -> Str {
  none                  => "Uses only what was out."
  some(:period_end)     => "Has the first release once the quarter ends."
  some(:final_revision) => "Has the final number once the quarter ends."
  some(:after_close)    => "Trades at 16:00 on a release from 16:05."
  some(:overcaution)    => "Waits a week after each release."
}
