// The frame and the buttons that every dialog with a form has.
import widgets/dialog

pub view FormDialog(title: Str, on.close, children: view()) {
  var has_typed = false

  // Escape, or a click outside, may be a slip. The Cancel button doesn't come through here.
  action dismiss() {
    skip if running

    if not @has_typed or await agrees_to_discard() { await on.close() }
  }

  <dialog.Dialog
    class="form-dialog"
    aria-label={title}
    on.input={@has_typed = true}
    on.close={dismiss()}
  >
    <h2>{title}</h2>
    children()
  </dialog.Dialog>
}

fn agrees_to_discard() -> Bool {
  await dialog.confirm(
    "Discard what you've typed?",
    accept: "Discard",
    decline: "Keep writing",
    is_destructive: true,
  )
}

pub view FormButtons(label: Str, is_destructive: Bool = false, on.cancel) {
  <footer>
    <button class={if is_destructive { "danger" } else { "primary" }}>
      {label}
    </button>
    <button type="button" on.click={on.cancel()}>"Cancel"</button>
  </footer>
}
