// A word on green for what went well, or on red for what didn't.
pub view Badge(is_good: Bool, label: Str) {
  <span class="badge {if is_good { "success" } else { "danger" }}">{label}</span>
}
