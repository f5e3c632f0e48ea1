// Adding a source to the catalog, and correcting one.
import editing { Draft }
import router
import widgets/combobox { Option }
import ../../share/years { Years }
import ../../src/catalog { Details, SubjectNames }
import ../../src/source { SourceKind }
import ../../src/source_uses
import ./form_parts { Field, FormButtons, YearsFields, suggestions }
import ./labels { source_kind_label }
import ./layout { PageHeading, Shell }

view NewSourceScreen() at "/catalog/new" in Shell {
  var draft = Draft<Details>.blank()

  <PageHeading
    title="Add a source"
    subtitle="A donated ledger, a minute book, or anything else that might hold an answer."
  />
  <div class="with-aside">
    <form
      class="card"
      edits={edit @draft}
      key={1}
      on.submit={
        id = await Server.catalog.add(form)
        router.push("/catalog/{id}")
      }
    >
      <SourceFields details={edit @draft}/>
      <SourceButtons accept="Add to the catalog" on.cancel={router.push("/catalog")}/>
    </form>
    <ReturnPreview source_id={none} names={@draft.subjects.value()} span={@draft.years.value()}/>
  </div>
}

view CorrectSourceScreen(id: Text) at "/catalog/{id}/correct" in Shell {
  live found = await Server.source_uses.of_source(id)
  var draft = Draft.of(@found.entry.details)

  <PageHeading
    title="Correct a source"
    subtitle="If a further volume has arrived, add it as a new source, so that it gets searched."
  />
  <div class="with-aside">
    <form
      class="card"
      edits={edit @draft}
      key={id}
      on.submit={
        await Server.catalog.correct(id, form)
        router.push("/catalog/{id}")
      }
    >
      <SourceFields details={edit @draft}/>
      <SourceButtons accept="Save" on.cancel={router.push("/catalog/{id}")}/>
    </form>
    <ReturnPreview source_id={id} names={@draft.subjects.value()} span={@draft.years.value()}/>
  </div>
}

view ReturnPreview(source_id: Text?, names: SubjectNames?, span: Years?) {
  <aside class="stack" id="returning" aria-live="polite">
    <h2>"What it will bring back"</h2>
    if names is some(given_names) and span is some(given_span) {
      <ReturningList source_id={source_id} names={given_names} span={given_span}/>
    } else {
      <p class="muted">
        "Give its subjects and years, to see which waiting inquiries will return to the desk."
      </p>
    }
  </aside>
}

view ReturningList(source_id: Text?, names: SubjectNames, span: Years) {
  live found = Server.catalog.would_return(source_id, names, span)

  returning = @found else return

  if returning.is_empty() {
    <p class="muted">"This isn't a new lead for any waiting inquiry."</p>
  } else {
    <ul class="entries">
      for inquiry in returning {
        <li>
          <p>
            <strong>"{inquiry.subject}, {inquiry.years.label()}"</strong>", from {inquiry.asker}"
          </p>
        </li>
      }
    </ul>
  }
}

view SourceFields(edit details: Draft<Details>) {
  <Field
    label="Title"
    hint="Askers see this when the source is checked for them."
    value={edit @details.title}
    required
  />
  <label>
    "Kind"
    <select value={edit @details.kind}>
      for kind in SourceKind.all { <option value={kind}>{source_kind_label(kind)}</option> }
    </select>
  </label>
  <SubjectsField names={edit @details.subjects}/>
  <YearsFields span={edit @details.years}/>
  <div class="field-pair">
    <Field label="Kept at (optional)" value={edit @details.shelf}/>
    <Field label="Given by (optional)" value={edit @details.donor}/>
  </div>
}

// A press leaves the focus where it is. Otherwise a subject in its field would become a chip, which
// can need another row, and the button would move from under the pointer.
view SourceButtons(accept: Str, on.cancel) {
  <FormButtons accept={accept} on.cancel={on.cancel()} on.mousedown={event.prevent_default()}/>
}

fn as_option(name: Str) -> Option { Option { value: name, label: name } }

// Enter picks the first option, so that has to be what was typed, or "Mill" would become "Mill
// Lane".
fn subject_options(known: [Text], typed: Str) -> List<Option> {
  var names = suggestions(known, typed).filter(name => name != typed)
  if not typed.is_empty() { names.insert(0, typed) }
  names.map(name => as_option(name))
}

// MultiSelect's `allows_custom` would cut "4, Mill Lane" in two at the comma.
view SubjectsField(edit names: Draft<SubjectNames>) {
  var typed = ""
  var unfinished: Text? = none  // The one of `names` that's still in the field, and has no chip.
  var restarts = 0
  live known = Server.catalog.known_subjects()
  live chips = @names.map(it => as_option(it.text())).filter(it => it.value != @unfinished)

  // A subject that's left in the field counts too. It joins the draft as it's typed, since a form
  // can't be sent by a click that changes its draft on leaving a field.
  fn follow_typing() {
    @names.retain(it => it.text() != @unfinished)
    @unfinished = none
    name = Text(@typed.trim())
    if name.is_blank() or @names.any(it => it.text() == name) { return }
    editing.enter(edit @names.add(), name)
    @unfinished = name
  }

  fn choose(chosen: [Option]) {
    @names.clear()
    for option in chosen { editing.enter(edit @names.add(), option.value) }
    @unfinished = none
    follow_typing()
  }

  // A new key is what empties the field.
  fn finish_typing() {
    if @typed.is_blank() { return }
    @unfinished = none
    @typed = ""
    @restarts += 1
  }

  <div class="stack tight">
    <label for="subjects">"Subjects"</label>
    // A press on a chip leaves the focus in the field too, or the new key would lose its click.
    <div on.mousedown={event.prevent_default()}>
      <combobox.MultiSelect
        id="subjects"
        form-part={edit @names}
        key={@restarts}
        no_options=""
        chosen={@chips}
        options={subject_options(@known else [], @typed.trim())}
        on.search={
          @typed = value
          follow_typing()
        }
        on.change={choose(value)}
        on.mousedown={event.stop_propagation()}
        on.blur={finish_typing()}
        on.keydown.enter={if not @typed.is_blank() { event.prevent_default() }}
      />
    </div>
    <small class="muted">
      "Press Enter after each. Pick a suggested subject where one fits, so that inquiries match it."
    </small>
  </div>
}
