// Adding a source to the catalog.
import editing { Draft }
import router
import widgets/combobox { Option }
import ../../src/catalog { Details, SubjectNames }
import ../../src/source { SourceKind }
import ./form_parts { Field, FormButtons, YearsFields, suggestions }
import ./labels { source_kind_label }
import ./layout { PageHeading, Shell }

view NewSourceScreen() at "/catalog/new" in Shell {
  var draft = Draft<Details>.blank()

  <PageHeading
    title="Add a source"
    subtitle="Waiting inquiries that share a subject and a year with it come back to the desk."
  />
  <form
    class="card paper-form"
    edits={edit @draft}
    key={1}
    on.submit={
      _ = await Server.catalog.add(form)
      router.push("/catalog")
    }
  >
    <SourceFields details={edit @draft}/>
    <FormButtons accept="Add to the catalog" on.cancel={router.push("/catalog")}/>
  </form>
}

view SourceFields(edit details: Draft<Details>) {
  <Field
    label="Title"
    hint="Askers see this when the source is checked for them."
    value={edit @details.title}
    required
  />
  <label>
    "Kind"
    <select value={edit @details.kind}>
      for kind in SourceKind.all { <option value={kind}>{source_kind_label(kind)}</option> }
    </select>
  </label>
  <SubjectsField names={edit @details.subjects}/>
  <YearsFields span={edit @details.years}/>
  <div class="field-pair">
    <Field label="Kept at (optional)" value={edit @details.shelf}/>
    <Field label="Given by (optional)" value={edit @details.donor}/>
  </div>
}

fn as_option(name: Str) -> Option { Option { value: name, label: name } }

view SubjectsField(edit names: Draft<SubjectNames>) {
  var typed = ""
  live known = Server.catalog.known_subjects()

  fn choose(chosen: [Option]) {
    @names.clear()
    for option in chosen { editing.enter(edit @names.add(), option.value) }
  }

  <div class="stack tight">
    <label for="subjects">"Subjects"</label>
    <combobox.MultiSelect
      id="subjects"
      form-part={edit @names}
      allows_custom={true}
      no_options=""
      chosen={@names.map(name => as_option(name.text()))}
      options={suggestions(@known else [], @typed).map(name => as_option(name))}
      on.search={@typed = value}
      on.change={choose(value)}
    />
    <small class="muted">
      "Press Enter after each. Pick a suggested subject where one fits, so that inquiries match it."
    </small>
  </div>
}
