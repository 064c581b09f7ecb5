// The audits that have been handed in, newest first, any of which can be opened again.
import fields
import extra/data_table
import ../rules/audits { reports_kept }
import ../rules/drill { Drill }
import ../rules/report { Report }
import ../wording/progress { when_audits_open }
import ./audit_result { AuditResult }
import ./auditor { AuditorStanding }
import ./badge { Badge }
import ./review { ReviewButton, ReviewDialog }

data Entry { number: Int, figure: Text, method: Text, named: Text, is_passed: Bool }
Entry is fields.Fields

fn entry_of(report: Report) -> Entry {
  audit = report.audit
  Entry {
    number: audit.number,
    figure: "{audit.sheet.publisher}, {audit.sheet.metric.label}",
    method: audit.method.title(),
    named: report.named.title(),
    is_passed: report.is_passed(),
  }
}

pub view AuditHistory(drill: Drill) {
  var opened: Report? = none

  live audits = drill.audits
  live entries = @audits.reports.map(entry_of)
  live columns = [
    data_table.column("number", "Audit"),
    data_table.column("figure", "Figure", cell_class: "wrap"),
    data_table.column("method", "Colleague's method"),
    data_table.column("named", "You named"),
    data_table.column("is_passed", "Result"),
    data_table.column("review", "Review", has_data: false),
  ]
  live table =
    data_table.table(@entries, entry => "{entry.number}", @columns, default_sort: "-number")

  <section class="audits panel">
    <header>
      <h3>"Your audits: {@audits.passed} of {@audits.handed_in} passed"</h3>
      <small class="muted">"The last {reports_kept} are kept, in this browser only."</small>
    </header>
    <AuditorStanding drill={drill}/>
    if not drill.can_audit() {
      <p class="closed">{when_audits_open(drill.profile)}</p>
    } else {
      <data_table.Table
        table={@table}
        label="Your audits"
        empty="The audits that you hand in will be listed here."
      >
        view cell(entry, field) {
          match field {
            "is_passed" => <Badge
              is_good={entry.is_passed}
              label={if entry.is_passed { "Passed" } else { "Failed" }}
            />
            "review" => <ReviewButton
              name="audit {entry.number}"
              on.open={@opened = @audits.reports.first_where(it => it.audit.number == entry.number)}
            />
            else => "{@table.cell_text(entry, field)}"
          }
        }
      </data_table.Table>
    }
  </section>
  if @opened is some(report) {
    <ReopenedAudit report={report} on.close={@opened = none}/>
  }
}

view ReopenedAudit(report: Report, on.close) {
  <ReviewDialog title="Audit {report.audit.number}" is_wide={true} on.close={on.close()}>
    <div class="screen">
      <AuditResult report={report}>
        <button class="primary" on.click={on.close()}>"Close"</button>
      </AuditResult>
    </div>
  </ReviewDialog>
}
