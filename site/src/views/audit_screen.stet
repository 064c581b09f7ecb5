// The audit that's open, or else the result of the one that was just handed in.
import ../rules/report { Draft }
import ../session
import ../wording/progress { when_audits_open }
import ./audit_form { AuditForm }
import ./audit_result { AuditResult }
import ./auditor { AuditorStanding }

pub view AuditScreen(on.drill) {
  live audits = session.drill.audits

  // The first audit is saved as soon as it's seen, so that a reload can't deal another.
  task deal_the_first {
    run while session.drill.can_audit() and @audits.draft is none and @audits.handed_in == 0

    session.deal_audit()
  }

  <div class="screen">
    if session.drill.can_audit() { <AuditorStanding drill={session.drill}/> }
    if not session.drill.can_audit() {
      <header>
        <hgroup>
          <p class="eyebrow">"Audit"</p>
          <h2>"Find the look-ahead in a colleague's backtest."</h2>
          <p>{when_audits_open(session.drill.profile)}</p>
        </hgroup>
        <button class="primary" on.click={on.drill()}>"Go to the drill"</button>
      </header>
    } else if @audits.draft is some(draft) {
      <AuditForm
        key={draft.audit}
        draft={draft}
        on.choose={session.choose_in_audit(draft.audit, value)}
        on.hand_in={hand_in(draft)}
      />
    } else if @audits.reports.last() is some(report) {
      <AuditResult key={report} report={report}>
        <button class="primary" on.click={next_audit()}>"Next audit"</button>
      </AuditResult>
    }
  </div>
}

fn hand_in(seen: Draft) {
  session.hand_in_audit(seen)
  Window.focus("audit-result")
}

fn next_audit() {
  session.deal_audit()
  Window.focus("audit-title")
}
