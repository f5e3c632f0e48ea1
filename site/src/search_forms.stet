// Logging a search, and editing its notes.
import editing { Draft }
import text_search
import widgets/combobox { Option }
import ../../src/catalog
import ../../src/search { Outcome }
import ../../src/searching { Findings }
import ./form_parts { FormButtons, LongField, WritingDialog }
import ./labels { outcome_label }

pub view LogLeadDialog(inquiry_id: Text, source_id: Text, title: Str, on.close) {
  var draft = Draft<Findings>.blank()

  <WritingDialog label="Log a search" on.close={on.close()}>
    <form
      id="writing"
      edits={edit @draft}
      key={"{inquiry_id} {source_id}"}
      on.submit={
        await Server.searching.log(inquiry_id, source_id, form)
        on.close()
      }
    >
      <h2>"Log a search of {title}"</h2>
      <NotesFields notes={edit @draft}/>
      <FormButtons accept="Save search" on.cancel={on.close()}/>
    </form>
  </WritingDialog>
}

// For a source that isn't among the leads.
pub view LogHunchDialog(inquiry_id: Text, on.close) {
  var draft = Draft<Findings>.blank()
  var typed = ""
  live entries = Server.catalog.list()

  <WritingDialog label="Log a search" on.close={on.close()}>
    <form
      id="writing"
      edits={edit @draft}
      key={inquiry_id}
      on.submit={
        await Server.searching.log(inquiry_id, form)
        on.close()
      }
    >
      <h2>"Log a search of another source"</h2>
      <div class="stack tight">
        <label for="source">"Source"</label>
        <combobox.SearchableSelect
          id="source"
          name="source_id"
          placeholder="Type part of its title and years"
          options={@entries.map(all => titled(all, @typed))}
          on.search={@typed = value}
          required
        />
      </div>
      <NotesFields notes={edit @draft}/>
      <FormButtons accept="Save search" on.cancel={on.close()}/>
    </form>
  </WritingDialog>
}

pub view AmendDialog(inquiry_id: Text, source_id: Text, notes: Findings, on.close) {
  var draft = Draft.of(notes)

  <WritingDialog label="Edit notes" on.close={on.close()}>
    <form
      id="writing"
      edits={edit @draft}
      key={"{inquiry_id} {source_id}"}
      on.submit={
        await Server.searching.amend(inquiry_id, source_id, form)
        on.close()
      }
    >
      <h2>"Edit notes"</h2>
      <NotesFields notes={edit @draft}/>
      <FormButtons accept="Save notes" on.cancel={on.close()}/>
    </form>
  </WritingDialog>
}

// The years count too, since they're all that tells one volume of a long run from another.
fn titled(entries: [catalog.Entry], typed: Str) -> List<Option> {
  words = typed.words().list()
  var found = entries
    .map(it => Option { value: it.id, label: "{it.details.title}, {it.details.years.label()}" })
    .filter(option => words.all(word => text_search.contains(option.label, word)))
  found.truncate(50)
  found
}

view NotesFields(edit notes: Draft<Findings>) {
  <fieldset class="choices">
    <legend>"What came of it?"</legend>
    for outcome in Outcome.all {
      <label>
        <input type="radio" value={outcome} checked={edit @notes.outcome}/>{outcome_label(outcome)}
      </label>
    }
  </fieldset>
  <LongField
    label="Private notes"
    value={edit @notes.text}
    placeholder="Pages read, spellings tried, anything found. Only volunteers see this."
  />
}
