// The frame and the buttons that every dialog with a form has.
import widgets/dialog

pub view FormDialog(title: Str, on.close, children: view()) {
  <dialog.Dialog class="form-dialog" aria-label={title} on.close={on.close()}>
    <h2>{title}</h2>
    children()
  </dialog.Dialog>
}

pub view FormButtons(label: Str, is_destructive: Bool = false, on.cancel) {
  <footer>
    <button class={if is_destructive { "danger" } else { "primary" }}>
      {label}
    </button>
    <button type="button" on.click={on.cancel()}>"Cancel"</button>
  </footer>
}
