// Logging a search, and editing its notes.
import editing { Draft }
import widgets/combobox
import ../../src/catalog
import ../../src/search { Outcome }
import ../../src/searching { Findings }
import ./form_parts { FormButtons, LongField, WritingDialog }
import ./labels { outcome_label }
import ./source_search { SourceSearch }

pub view LogLeadDialog(inquiry_id: Text, source_id: Text, title: Str, on.close) {
  var draft = Draft<Findings>.blank()

  <WritingDialog label="Log a search" on.close={on.close()}>
    <form
      id="writing"
      edits={edit @draft}
      key={"{inquiry_id} {source_id}"}
      on.submit={
        await Server.searching.log(inquiry_id, source_id, form)
        on.close()
      }
    >
      <h2>"Log a search of {title}"</h2>
      <NotesFields notes={edit @draft}/>
      <FormButtons accept="Save search" on.cancel={on.close()}/>
    </form>
  </WritingDialog>
}

// For a source that isn't among the leads.
pub view LogHunchDialog(inquiry_id: Text, on.close) {
  var draft = Draft<Findings>.blank()
  var typed = ""
  live sources = Server.catalog.list()
  live searchable = @sources.map(all => SourceSearch(all))
  live offer = @searchable?.find(@typed)

  <WritingDialog label="Log a search" on.close={on.close()}>
    <form
      id="writing"
      edits={edit @draft}
      key={inquiry_id}
      on.submit={
        await Server.searching.log(inquiry_id, form)
        on.close()
      }
    >
      <h2>"Log a search of another source"</h2>
      <div class="source-choices stack tight">
        // The notice goes above the field, since the list covers what's below it.
        <div class="row">
          <label for="source">"Source"</label>
          <small class="muted end" role="status">
            if @offer?.has_more == true { "More sources match. Type another word." }
          </small>
        </div>
        <combobox.SearchableSelect
          id="source"
          name="source_id"
          placeholder="Type part of its title, years, place or subjects"
          options={@offer?.options}
          on.search={@typed = value}
          required
        />
      </div>
      <NotesFields notes={edit @draft}/>
      <FormButtons accept="Save search" on.cancel={on.close()}/>
    </form>
  </WritingDialog>
}

pub view AmendDialog(inquiry_id: Text, source_id: Text, notes: Findings, on.close) {
  var draft = Draft.of(notes)

  <WritingDialog label="Edit notes" on.close={on.close()}>
    <form
      id="writing"
      edits={edit @draft}
      key={"{inquiry_id} {source_id}"}
      on.submit={
        await Server.searching.amend(inquiry_id, source_id, form)
        on.close()
      }
    >
      <h2>"Edit notes"</h2>
      <NotesFields notes={edit @draft}/>
      <FormButtons accept="Save notes" on.cancel={on.close()}/>
    </form>
  </WritingDialog>
}

view NotesFields(edit notes: Draft<Findings>) {
  <fieldset class="choices">
    <legend>"What came of it?"</legend>
    for outcome in Outcome.all {
      <label>
        <input type="radio" value={outcome} checked={edit @notes.outcome}/>{outcome_label(outcome)}
      </label>
    }
  </fieldset>
  <LongField
    label="Private notes"
    value={edit @notes.text}
    placeholder="Pages read, spellings tried, anything found. Only volunteers see this."
  />
}
