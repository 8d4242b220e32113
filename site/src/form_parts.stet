// The parts that the forms share.
import widgets/dialog { Dialog }

// An input and its label. If what's typed is refused, Stet puts the reason after the label, inside
// the div.
pub view Field(label: Str, ...input) {<div><label>{label} <input .../></label></div>}

pub view NoteField(label: Str) {
  <div><label>{label} <textarea name="note" placeholder="Optional"></textarea></label></div>
}

pub view FormDialog(title: Str, children: view(), on.close) {
  <Dialog aria-label={title} on.close={on.close()}>
    <div class="stack"><h2>{title}</h2> children()</div>
  </Dialog>
}

pub view FormButtons(submit: Str, on.cancel) {
  <footer>
    <button class="primary">{submit}</button>
    <button
      type="button"
      on.click={
        form.reset()
        on.cancel()
      }
    >
      "Cancel"
    </button>
  </footer>
}
