// An audit's layout, which keeps the vendor's records at hand. In one column they scroll away, so
// each row has a button that brings them up under its own decision.
import widgets/dialog
import ../rules/audit { Audit, RowIndex }
import ../rules/metrics { period_name }
import ../wording/picks { show_pick }
import ./records { AuditRecords }

// `consulting` is the row that has brought the records up.
pub view Desk(audit: Audit, edit consulting: RowIndex?, children: view()) {
  <div class="desk">
    <aside><AuditRecords audit={audit}/></aside>
    <div class="work">children()</div>
  </div>
  if @consulting is some(index) {
    <RecordsSheet audit={audit} index={index} on.close={@consulting = none}/>
  }
}

pub view RecordsButton(index: RowIndex, on.open) {
  <button class="reach small" aria-label="Records for row {index + 1}" on.click={on.open()}>
    "Records"
  </button>
}

view RecordsSheet(audit: Audit, index: RowIndex, on.close) {
  question = audit.sheet.question(index)
  used = show_pick(question, audit.used(index)).lower_ascii()

  <dialog.Sheet side={:bottom} class="at-hand" aria-label="Records" on.close={on.close()}>
    <header>
      <p>
        <b>{question.decision.label()}</b>
        <small>"Row {index + 1} used {used} for {period_name(question.period())}."</small>
      </p>
      <button class="small" aria-label="Close the records" on.click={on.close()}>"Close"</button>
    </header>
    <AuditRecords audit={audit}/>
  </dialog.Sheet>
}
