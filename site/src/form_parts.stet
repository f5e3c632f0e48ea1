// The fields that several forms share.
import editing { Draft }
import form_state
import widgets/combobox
import widgets/dialog
import ../../share/years { Years }
import ../../src/catalog
import ../../src/subjects { SubjectName }
import ./subject_suggestions { suggestions }

// An input and its label. If what's typed is refused, Stet puts the reason after the label, inside
// the div.
pub view Field(label: Str, hint: Str = "", ...input) {
  <div class="stack tight">
    <label>{label} <input .../></label>
    if not hint.is_empty() { <small class="muted">{hint}</small> }
  </div>
}

pub view LongField(label: Str, ...textarea) {
  <div><label>{label} <textarea ...></textarea></label></div>
}

// For a long text, which a stray Escape mustn't lose. The form inside says `id="writing"`.
pub view WritingDialog(label: Str, on.close, children: view()) {
  action close_if_sure() {
    skip if running

    if form_state.is_dirty("writing") {
      is_sure = await dialog.confirm(
        "Discard what you've written?",
        accept: "Discard it",
        decline: "Keep writing",
        is_destructive: true,
      )
      if not is_sure { return }
    }

    await on.close()
  }

  <dialog.AlertDialog aria-label={label} on.close={close_if_sure()}>children()</dialog.AlertDialog>
}

pub view FormButtons(accept: Str, on.cancel, ...footer) {
  <footer ...>
    <button type="button" on.click={on.cancel()}>"Cancel"</button>
    <button class="primary">{accept}</button>
  </footer>
}

pub view YearsFields(edit span: Draft<Years>) {
  <div class="field-pair">
    <Field label="From year" value={edit @span.first} inputmode="numeric" required/>
    <Field label="To year" value={edit @span.last} inputmode="numeric" required/>
  </div>
}

pub view SubjectField(edit subject: Draft<SubjectName>, label: Str = "Subject") {
  live known = Server.catalog.known_subjects()

  <div class="stack tight">
    <label for="subject">{label}</label>
    <combobox.Combobox
      id="subject"
      form-part={edit @subject}
      text={@subject.text()}
      options={suggestions(@known else [], @subject.text())}
      no_options=""
      on.input={editing.enter(edit @subject, value)}
      on.pick={editing.enter(edit @subject, value)}
    >
      view row(name) { {name} }
    </combobox.Combobox>
    <small class="muted">
      "A name, such as Rose Cottage or Blacksmiths. Pick a suggested subject if one fits."
    </small>
  </div>
}
