// A colleague's table, with a choice to make in each row, and a method to name.
import fields
import extra/data_table
import ../rules/audit { Audit, RowIndex, row_count }
import ../rules/audits { Choice }
import ../rules/calendar { clock_time, long_date }
import ../rules/methods { Method }
import ../rules/metrics { period_name }
import ../rules/report { Draft, RowChoice }
import ../wording/auditing { method_summary, what_is_missing }
import ../wording/picks { show_pick }
import ./desk { Desk, RecordsButton }

data Line { number: Int, date: Text, time: Text, period: Text, used: Text }
Line is fields.Fields

fn line_of(audit: Audit, index: RowIndex) -> Line {
  question = audit.sheet.question(index)
  Line {
    number: index + 1,
    date: long_date(question.decision.day),
    time: clock_time(question.decision.minute),
    period: period_name(question.period()),
    used: show_pick(question, audit.used(index)),
  }
}

pub view AuditForm(draft: Draft, on.choose: Choice, on.hand_in) {
  var consulting: RowIndex? = none

  live audit = draft.audit
  live lines = List.filled_by(row_count, index => line_of(@audit, index))
  live columns = [
    data_table.column("number", "Row", sortable: false),
    data_table.column("date", "Decision", sortable: false),
    data_table.column("period", "Requested", sortable: false),
    data_table.column("used", "Used", sortable: false),
    data_table.column("choice", "Your choice", has_data: false),
  ]
  live table = data_table.table(@lines, line => "{line.number}", @columns)

  <header>
    <hgroup>
      <p class="eyebrow">"Audit {@audit.number} · {@audit.sheet.publisher}"</p>
      <h2 id="audit-title" tabindex="-1">
        "Check a colleague's backtest of {@audit.sheet.metric.label}."
      </h2>
      <p>
        "Each row should hold what was known at its decision. Keep each value or replace it, and "
        "name the one method that your colleague followed throughout."
      </p>
    </hgroup>
  </header>
  <Desk audit={@audit} consulting={edit @consulting}>
    <section class="colleague panel">
      <header>
        <h3>"Colleague's table"</h3>
        <small class="muted">"Decisions are on the exchange's clock."</small>
      </header>
      <data_table.Table table={@table} label="Colleague's table">
        view cell(line, field) {
          match field {
            "number" => {
              <span class="narrow-only">"Row "</span> "{line.number}"
            }
            "date" => <span class="when">"{line.date} " <b>{line.time}</b></span>
            "used" => <b>{line.used}</b>
            "choice" => <div class="row">
              <RowSelect
                draft={draft}
                index={line.number - 1}
                on.choose={on.choose(:row(line.number - 1, value))}
              />
              <RecordsButton index={line.number - 1} on.open={@consulting = line.number - 1}/>
            </div>
            else => "{@table.cell_text(line, field)}"
          }
        }
      </data_table.Table>
    </section>
    <Methods named={draft.named} on.name={on.choose(:method(value))}/>
    <footer>
      <div>
        <p id="missing" role="status">{what_is_missing(draft)}</p>
        <p id="stakes">"A wrong value counts against you, and can cost you a sign-off."</p>
      </div>
      <button
        class="primary"
        aria-describedby="missing stakes"
        disabled={draft.finished() is none}
        on.click={on.hand_in()}
      >
        "Hand in"
      </button>
    </footer>
  </Desk>
}

view RowSelect(draft: Draft, index: RowIndex, on.choose: RowChoice) {
  live listing = draft.audit.sheet.listing()
  live picks = @listing.picks()
  live choices = [RowChoice.keep] + @picks.map(pick => RowChoice.replace(pick))

  // An option's value is its position among the choices.
  live chosen = draft.choices[index].map(choice => @choices.find(choice) else panic("not offered"))

  <select
    aria-label="Row {index + 1}"
    value={@chosen.map(position => "{position}") else ""}
    on.change={if value.to_int() is some(position) { on.choose(@choices[position]) }}
  >
    <option value="" disabled>"Choose…"</option>
    <option value="0">"Keep it"</option>
    <optgroup label="Replace it with">
      for position, pick in @picks key position {
        <option value="{position + 1}">{show_pick(@listing, pick)}</option>
      }
    </optgroup>
  </select>
}

view Methods(named: Method?, on.name: Method) {
  <fieldset class="methods panel">
    <legend><h3>"Which method did they follow?"</h3></legend>
    for method in Method.all {
      <label>
        <input type="radio" name="method" checked={named == method} on.change={on.name(method)}/>
        <span><b>"{method.title()}. "</b> {method_summary(method)}</span>
      </label>
    }
  </fieldset>
}
