// The parts of a dialog that lists what an action would reach, or what it did.
import ./layout { FormDialog }

// It scrolls, so that the dialog's buttons stay in sight.
pub view DialogList(children: view(), ...ul) {<ul class="list dialog-list" ...>children()</ul>}

pub view ConfirmButtons(label: Str, is_destructive: Bool = false, on.back) {
  <footer>
    <button type="button" on.click={on.back()}>"Go back"</button>
    <button class={if is_destructive { "danger" } else { "primary" }}>
      {label}
    </button>
  </footer>
}

// Says what has been done. `starts_on_done` keeps the focus off any buttons in the list.
pub view ReportDialog(title: Str, starts_on_done: Bool = false, on.close, children: view()) {
  <FormDialog title={title} on.close={on.close()}>
    <form on.submit={on.close()}>
      children()
      <footer><button class="primary" autofocus={starts_on_done}>"Done"</button></footer>
    </form>
  </FormDialog>
}
