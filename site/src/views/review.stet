// Reopens a past case or audit over Your habits.
import widgets/dialog

// `name` says which it opens, as in "case 3".
pub view ReviewButton(name: Str, on.open) {
  <button class="link" aria-label="Review {name}" on.click={on.open()}>"Review"</button>
}

// A wide one has room for two columns.
pub view ReviewDialog(title: Str, is_wide: Bool = false, on.close, children: view()) {
  <dialog.Dialog
    class={if is_wide { "review two-columns" } else { "review" }}
    aria-label={title}
    on.close={on.close()}
  >
    children()
  </dialog.Dialog>
}
