// Adding a source to the catalog, and correcting one.
import editing { Draft }
import router
import ../../share/years { Years }
import ../../src/catalog { Details, SubjectNames }
import ../../src/source { SourceKind }
import ../../src/source_uses
import ./form_parts { Field, YearsFields }
import ./labels { source_kind_label }
import ./layout { PageHeading, Shell }
import ./return_preview { ReturningList, ReturnPreview }
import ./subject_chips { ChipFormButtons, SubjectsField }

view NewSourceScreen() at "/catalog/new" in Shell {
  var draft = Draft<Details>.blank()

  <PageHeading
    title="Add a source"
    subtitle="A donated ledger, a minute book, or anything else that might hold an answer."
  />
  <div class="with-aside">
    <form
      class="card"
      edits={edit @draft}
      key={1}
      on.submit={
        id = await Server.catalog.add(form)
        router.push("/catalog/{id}")
      }
    >
      <SourceFields details={edit @draft}/>
      <ChipFormButtons accept="Add to the catalog" on.cancel={router.push("/catalog")}/>
    </form>
    <SourcePreview source_id={none} names={@draft.subjects.value()} span={@draft.years.value()}/>
  </div>
}

view CorrectSourceScreen(id: Text) at "/catalog/{id}/correct" in Shell {
  live found = await Server.source_uses.of_source(id)
  var draft = Draft.of(@found.entry.details)

  <PageHeading
    title="Correct a source"
    subtitle="If a further volume has arrived, add it as a new source, so that it gets searched."
  />
  <div class="with-aside">
    <form
      class="card"
      edits={edit @draft}
      key={id}
      on.submit={
        await Server.catalog.correct(id, form)
        router.push("/catalog/{id}")
      }
    >
      <SourceFields details={edit @draft}/>
      <ChipFormButtons accept="Save" on.cancel={router.push("/catalog/{id}")}/>
    </form>
    <SourcePreview source_id={id} names={@draft.subjects.value()} span={@draft.years.value()}/>
  </div>
}

view SourcePreview(source_id: Text?, names: SubjectNames?, span: Years?) {
  live given = if names is some(all) and span is some(years) { some((all, years)) } else { none }

  <ReturnPreview given={@given} needs="its subjects and years">
    view preview(ready) {
      <ReturningForSource source_id={source_id} names={ready.0} span={ready.1}/>
    }
  </ReturnPreview>
}

view ReturningForSource(source_id: Text?, names: SubjectNames, span: Years) {
  live found = Server.catalog.would_return(source_id, names, span)

  if @found is some(returning) {
    <ReturningList inquiries={returning} empty="This isn't a new lead for any waiting inquiry."/>
  }
}

view SourceFields(edit details: Draft<Details>) {
  <Field
    label="Title"
    hint="Askers see this when the source is checked for them."
    value={edit @details.title}
    required
  />
  <label>
    "Kind"
    <select value={edit @details.kind}>
      for kind in SourceKind.all { <option value={kind}>{source_kind_label(kind)}</option> }
    </select>
  </label>
  <SubjectsField
    label="Subjects"
    hint="Pick a suggested subject where one fits, so that inquiries match it."
    form-part={edit @details.subjects}
    names={@details.subjects.map(it => Text(it.text()))}
    on.add={editing.enter(edit @details.subjects.add(), value)}
    on.remove={@details.subjects.retain(it => it.text() != value)}
  />
  <YearsFields span={edit @details.years}/>
  <div class="field-pair">
    <Field label="Kept at (optional)" value={edit @details.shelf}/>
    <Field label="Given by (optional)" value={edit @details.donor}/>
  </div>
}
