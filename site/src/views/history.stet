// The cases that have been answered, newest first, any of which can be opened again.
import fields
import extra/data_table
import ../rules/drill { Attempt, attempts_kept }
import ../rules/metrics { period_name }
import ../wording/picks { show_pick }
import ../wording/verdicts { finding }
import ./badge { Badge }
import ./prompt { Prompt }
import ./records { Records }
import ./review { ReviewButton, ReviewDialog }
import ./time_machine { TimeMachine }
import ./verdict { VerdictCard }

data Entry { number: Int, figure: Text, picked: Text, known: Text, finding: Text, is_right: Bool }
Entry is fields.Fields

fn entry_of(attempt: Attempt) -> Entry {
  question = attempt.case.question
  Entry {
    number: attempt.case.number,
    figure: "{question.publisher}, {period_name(question.period())} {question.metric.label}",
    picked: show_pick(question, attempt.pick),
    known: show_pick(question, question.answer()),
    is_right: attempt.verdict() == :right,
    finding: finding(attempt.verdict()),
  }
}

pub view History(attempts: List<Attempt>) {
  var opened: Attempt? = none

  live entries = attempts.map(entry_of)
  live columns = [
    data_table.column("number", "Case"),
    data_table.column("figure", "Figure", cell_class: "wrap"),
    data_table.column("picked", "You picked", sortable: false),
    data_table.column("known", "Known then", sortable: false),
    data_table.column("finding", "Finding"),
    data_table.column("review", "Review", has_data: false),
  ]
  live table =
    data_table.table(@entries, entry => "{entry.number}", @columns, default_sort: "-number")

  <section class="history panel">
    <header>
      <h3>"Your cases"</h3>
      <small class="muted">"The last {attempts_kept} are kept, in this browser only."</small>
    </header>
    <data_table.Table
      table={@table}
      label="Your cases"
      empty="The cases that you answer will be listed here."
    >
      view cell(entry, field) {
        match field {
          "finding" => <Badge is_good={entry.is_right} label={entry.finding}/>
          "review" => <ReviewButton
            name="case {entry.number}"
            on.open={@opened = attempts.first_where(it => it.case.number == entry.number)}
          />
          else => "{@table.cell_text(entry, field)}"
        }
      }
    </data_table.Table>
    if @table.page_count > 1 { <data_table.Footer table={@table}/> }
  </section>
  if @opened is some(attempt) {
    <ReopenedCase attempt={attempt} on.close={@opened = none}/>
  }
}

view ReopenedCase(attempt: Attempt, on.close) {
  <ReviewDialog title="Case {attempt.case.number}" on.close={on.close()}>
    <div class="stack">
      <Prompt case={attempt.case}/>
      <VerdictCard attempt={attempt}>
        <button class="primary" on.click={on.close()}>"Close"</button>
      </VerdictCard>
      <Records question={attempt.case.question} attempt={copy attempt}/>
      <TimeMachine question={attempt.case.question} attempt={copy attempt}/>
    </div>
  </ReviewDialog>
}
