// Adding an entry to the subject index, and correcting or removing one.
import calls
import editing { Draft }
import router
import widgets/combobox { Option }
import widgets/dialog
import ../../src/indexing { EntryDetails, ListedEntry }
import ./entry_search { EntrySearch }
import ./form_parts { SubjectField }
import ./layout { PageHeading, Shell }
import ./return_preview { ReturningList, ReturnPreview }
import ./subject_chips { ChipFormButtons, SubjectsField }

// `heading` is the subject that the entry is started from, if any.
view NewEntryScreen(heading: Text = "") at "/subjects/new" in Shell {
  live entries = await Server.indexing.list()
  var draft =
    Draft<EntryDetails>.blank().preset((edit new) => editing.enter(edit new.heading, heading))

  <PageHeading title="Add an entry" subtitle="Sources and inquiries keep their own wording."/>
  <div class="with-aside">
    <form
      class="card"
      edits={edit @draft}
      key={heading}
      on.submit={
        _ = await Server.indexing.add(form)
        router.push("/subjects")
      }
    >
      <EntryFields details={edit @draft} others={@entries}/>
      <ChipFormButtons accept="Add to the index" on.cancel={router.push("/subjects")}/>
    </form>
    <EntryPreview id={none} details={@draft.value()}/>
  </div>
}

view CorrectEntryScreen(id: Text) at "/subjects/{id}" in Shell {
  live entry = await Server.indexing.one(id)
  live entries = await Server.indexing.list()
  var draft = Draft.of(@entry.details)

  <PageHeading title="Correct an entry" subtitle="Sources and inquiries keep their own wording.">
    <RemoveEntryButton entry={@entry}/>
  </PageHeading>
  <div class="with-aside">
    <form
      class="card"
      edits={edit @draft}
      key={id}
      on.submit={
        await Server.indexing.correct(id, form)
        router.push("/subjects")
      }
    >
      <EntryFields details={edit @draft} others={@entries.filter(it => it.id != id)}/>
      <ChipFormButtons accept="Save" on.cancel={router.push("/subjects")}/>
    </form>
    <EntryPreview id={id} details={@draft.value()}/>
  </div>
}

view RemoveEntryButton(entry: ListedEntry) {
  live decision = calls.deciding_on(entry)

  <button
    class="ghost"
    on.click={
      if await dialog.confirm(
        "Remove {entry.details.heading} from the index?",
        accept: "Remove it",
        is_destructive: true,
      ) {
        await Server.indexing.remove(@decision.seen)
        router.replace("/subjects")
      }
    }
  >
    "Remove"
  </button>
}

view EntryFields(edit details: Draft<EntryDetails>, others: [ListedEntry]) {
  var typed = ""
  live searchable = EntrySearch(others)
  live whole = others.first_where(it => it.id == @details.part_of.text())

  <SubjectField label="Heading" subject={edit @details.heading}/>
  <SubjectsField
    label="Other names (optional)"
    hint="Give up to 20 that mean the very same thing."
    form-part={edit @details.other_names}
    names={@details.other_names.map(it => Text(it.text()))}
    on.add={editing.enter(edit @details.other_names.add(), value)}
    on.remove={@details.other_names.retain(it => it.text() != value)}
  />
  <div class="stack tight">
    <label for="part-of">"Part of (optional)"</label>
    <combobox.SelectField
      id="part-of"
      value={edit @details.part_of}
      saved={@whole.map(it => as_option(it))}
      options={options_for(@searchable, @typed)}
      on.search={@typed = value}
    />
    <small class="muted">"Another entry, such as a house's street or a street's parish."</small>
  </div>
}

fn as_option(entry: ListedEntry) -> Option {
  Option { value: entry.id, label: entry.details.heading }
}

// The shortest come first, so that a street isn't crowded out by its own houses.
fn options_for(searchable: EntrySearch, typed: Str) -> List<Option> {
  var found = searchable.find(typed)
  if not typed.is_blank() {
    found.sort_by(it => (it.details.heading != typed.trim(), it.details.heading.size))
  }

  found.truncate(50)
  found.map(it => as_option(it))
}

view EntryPreview(id: Text?, details: EntryDetails?) {
  <ReturnPreview given={details} needs="its names">
    view preview(ready) { <ReturningForEntry id={id} details={ready}/> }
  </ReturnPreview>
}

view ReturningForEntry(id: Text?, details: EntryDetails) {
  live preview = Server.indexing.would_return(id, details)

  shown = @preview else return

  match shown {
    :refused(reason) => <p class="alert warning">{reason}</p>
    :returning(inquiries) => <ReturningList
      inquiries={inquiries}
      empty="This gives no waiting inquiry a new lead."
    />
  }
}
