// The vendor's records. In the drill, each value is a button that picks it.
import fields
import icons { Icon }
import extra/data_table
import ../rules/audit { Audit }
import ../rules/calendar { clock_time, date_of, short_date }
import ../rules/drill { Attempt }
import ../rules/metrics { period_name }
import ../rules/question { Question }
import ../rules/timeline { Version }
import ../wording/cases { clock_note }
import ../wording/picks { show_pick }

data Record {
  digit: Int,
  period: Text,
  ended: Text,
  stage: Text,
  date: Text,
  time: Text,
  value: Int,
}

Record is fields.Fields

fn record_of(question: Question, version: Version, digit: Int) -> Record {
  period = question.timeline.periods[version.period]
  stamp = question.on_vendor_clock(question.timeline.released(version))
  Record {
    digit,
    period: period_name(period),
    ended: short_date(period.last_day),
    stage: version.stage.label,
    date: "{short_date(stamp.day)} {date_of(stamp.day).year}",
    time: clock_time(stamp.minute),
    value: question.timeline.value(version),
  }
}

pub view Records(question: Question, attempt: Attempt?, on.pick: Int?) {
  <RecordTable question={question}>
    view amount(pick, digit) {
      <PickButton
        question={question}
        attempt={attempt}
        pick={pick}
        digit={digit}
        on.pick={on.pick(value)}
      />
    }
    <footer>
      <PickButton
        question={question}
        attempt={attempt}
        pick={none}
        digit={0}
        on.pick={on.pick(value)}
      />
    </footer>
  </RecordTable>
}

pub view AuditRecords(audit: Audit) {
  live listing = audit.sheet.listing()

  <RecordTable question={@listing}>
    view amount(value, _) { <b class="amount">{show_pick(@listing, value)}</b> }
  </RecordTable>
}

// `amount` draws a record's value, and is given its row's digit too.
view RecordTable(question: Question, amount: view(Int, Int), children: view() = view() {}) {
  live versions = question.records()
  live records = List.filled_by(@versions.size, row => record_of(question, @versions[row], row + 1))

  // The columns don't sort, since reading an untidy file is part of the drill.
  live columns = [
    data_table.column("period", "Period", sortable: false),
    data_table.column("stage", "Version", sortable: false),
    data_table.column("date", "Released", sortable: false),
    data_table.column("value", "Value", sortable: false),
  ]
  live table = data_table.table(@records, record => "{record.value}", @columns)

  <section class="records panel" aria-label="Vendor's records">
    <header>
      <h3>"Vendor's records"</h3>
      <p class="clock-note" class.shifted={question.vendor_offset != 0}>{clock_note(question)}</p>
    </header>
    <data_table.Table table={@table} label="Published versions" cards={false}>
      view cell(record, field) {
        match field {
          "period" => {
            <b>{record.period}</b>
            <small>" ends {record.ended}"</small>
          }
          "stage" => "{record.stage}"
          "date" => <span class="when">"{record.date} " <b>{record.time}</b></span>
          else => amount(record.value, record.digit)
        }
      }
    </data_table.Table>
    children()
  </section>
}

// `digit` is the key that makes the same pick.
view PickButton(question: Question, attempt: Attempt?, pick: Int?, digit: Int, on.pick: Int?) {
  is_answer = attempt is not none and pick == question.answer()
  is_mistake = attempt is some(made) and made.pick == pick and not is_answer

  <button
    class="pick"
    class.answer={is_answer}
    class.mistake={is_mistake}
    aria-keyshortcuts="{digit}"
    disabled={attempt is not none}
    on.click={on.pick(pick)}
  >
    if attempt is none { <kbd aria-hidden="true">"{digit}"</kbd> }
    if is_answer { <Icon name={icons.check}/> }
    if is_mistake { <Icon name={icons.x}/> }
    if pick is none { "Nothing had been published yet" } else { {show_pick(question, pick)} }
  </button>
}
