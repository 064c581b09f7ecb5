// An audit that has been handed in, row by row.
import icons { Icon }
import ../rules/audit { RowIndex, row_count }
import ../rules/metrics { period_name }
import ../rules/report { Report }
import ../wording/auditing { how_to_fix, method_summary, score, trace_row, what_it_counted_for }
import ../wording/picks { show_pick }
import ./badge { Badge }
import ./desk { Desk, RecordsButton }
import ./time_machine { Explorer }

// The children are the buttons beside its heading.
pub view AuditResult(report: Report, children: view()) {
  var consulting: RowIndex? = none

  (sheet, method) = (report.audit.sheet, report.audit.method)

  <header class="result">
    <hgroup>
      <p class="eyebrow">"Audit {report.audit.number} · {sheet.publisher}, {sheet.metric.label}"</p>
      <h2 id="audit-result" tabindex="-1" class.passed={report.is_passed()}>
        if report.is_passed() { "The audit passes." } else { "The audit fails." }
      </h2>
      <p>"{score(report)} {what_it_counted_for(report)}"</p>
    </hgroup>
    children()
  </header>
  <section class="method panel">
    <h3>"Your colleague's method: {method.title()}"</h3>
    <p>{method_summary(method)}</p>
    if how_to_fix(method) is some(fix) { <p><b>"How to fix it. "</b> {fix}</p> }
  </section>
  <Desk audit={report.audit} consulting={edit @consulting}>
    for index in 0..row_count {
      <MarkedRow report={report} index={index} on.consult={@consulting = index}/>
    }
  </Desk>
}

view MarkedRow(report: Report, index: RowIndex, on.consult) {
  var is_open = false

  live question = report.audit.sheet.question(index)
  live used = report.audit.used(index)
  live pick = report.pick(index)

  verb = if report.choices[index] == :keep { "kept" } else { "put in" }

  <section class="marked panel" aria-label="Row {index + 1}">
    <header>
      <h3>"Row {index + 1} · {period_name(@question.period())}"</h3>
      <span class="moment">{@question.decision.label()}</span>
    </header>
    <ul>
      <Outcome is_right={@used == @question.answer()}>
        "Your colleague used {show_pick(@question, @used).lower_ascii()}."
      </Outcome>
      <Outcome is_right={@pick == @question.answer()}>
        "You {verb} {show_pick(@question, @pick).lower_ascii()}."
      </Outcome>
    </ul>
    for line in trace_row(report, index) { <p>{line}</p> }
    <div class="row">
      <button
        class="small"
        aria-label="Timeline for row {index + 1}"
        aria-expanded={@is_open}
        on.click={@is_open = not @is_open}
      >
        "Timeline" <Icon name={if @is_open { icons.chevron_up } else { icons.chevron_down }}/>
      </button>
      <RecordsButton index={index} on.open={on.consult()}/>
    </div>
    if @is_open {
      <div class="timeline"><Explorer question={@question} picks={[@used, @pick]}/></div>
    }
  </section>
}

view Outcome(is_right: Bool, children: view()) {
  <li>
    <Badge is_good={is_right} label={if is_right { "Right" } else { "Wrong" }}/> " " children()
  </li>
}
