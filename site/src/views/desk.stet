// An audit's layout, which keeps the vendor's records at hand.
import ../rules/audit { Audit }
import ./records { AuditRecords }

pub view Desk(audit: Audit, children: view()) {
  <div class="desk">
    <aside><AuditRecords audit={audit}/></aside>
    <div class="work">children()</div>
  </div>
}
