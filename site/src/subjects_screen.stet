// The subject index, and the subjects that aren't in it yet.
import icons { Icon }
import router
import extra/data_table { DataTable, column }
import extra/tree_view
import ../../src/indexing { ListedEntry }
import ../../src/unindexed { LooseSubject }
import ./entry_search { EntrySearch }
import ./layout { PageHeading, Shell }

view SubjectsScreen(edit search: Text = "") at "/subjects" in Shell {
  live entries = await Server.indexing.list()
  live loose = await Server.unindexed.list()
  live searchable = EntrySearch(@entries)

  <PageHeading
    title="Subjects"
    subtitle="Other names for a subject, and what it's part of. A source also covers every entry below its own."
  >
    <a class="button primary" href="/subjects/new"><Icon name={icons.plus}/>"Add an entry"</a>
  </PageHeading>
  <div class="halves">
    <div class="stack" id="index">
      <hgroup>
        <h2>"The index ({@entries.size.with_commas()})"</h2>
        <p>"Each entry is under what it's part of. Choose one to correct it."</p>
      </hgroup>
      if @entries.is_empty() {
        <p class="muted">"The index has no entries yet."</p>
      } else {
        <input
          type="search"
          aria-label="Search the index"
          placeholder="Search the index"
          value={edit @search}
        />
        // The key opens every branch for each new search.
        <EntryTree key={@search} items={outline(@entries, @searchable.find(@search))}/>
      }
    </div>
    <LooseSubjects subjects={@loose}/>
  </div>
}

// The entries that are found, under those that they're part of.
fn outline(entries: [ListedEntry], found: [ListedEntry]) -> List<tree_view.Item> {
  var parts = Map<Text, List<ListedEntry>>()  // Those at the top are under "".
  for entry in entries {
    parts.get_or_insert(entry.details.part_of else "", []).push(entry)
  }

  items_under("", parts, Set.of(found.map(it => it.id)))
}

fn items_under(
  id: Str,
  parts: Map<Text, List<ListedEntry>>,
  found: Set<Text>,
) -> List<tree_view.Item> {
  (parts.get(id) else return []).filter_map(entry => {
    children = items_under(entry.id, parts, found)
    if children.is_empty() and not found.has(entry.id) { return none }
    others = entry.details.other_names
    some(tree_view.Item {
      id: entry.id,
      label: entry.details.heading,
      detail: if others.is_empty() { "" } else { "also {others.join(" · ")}" },
      children,
      starts_open: true,
    })
  })
}

view EntryTree(items: [tree_view.Item]) {
  if items.is_empty() {
    <p class="muted">"No entry has a name like that."</p>
  } else {
    <tree_view.Tree
      class="entry-tree"
      items={items}
      label="Entries"
      selects_branches={true}
      on.select={router.push("/subjects/{value}")}
    />
  }
}

view LooseSubjects(subjects: List<LooseSubject>) {
  live columns = [
    column("name", "Subject", cell_class: "wrap"),
    column("source_count", "Sources"),
    column("inquiry_count", "Inquiries"),
  ]
  live table = data_table.table(subjects, subject => subject.name, @columns)

  <div class="stack" id="loose">
    <hgroup>
      <h2>"In no entry ({subjects.size.with_commas()})"</h2>
      <p>"From sources and unanswered inquiries. Choose one to start an entry."</p>
    </hgroup>
    <DataTable table={@table} label="Subjects in no entry" empty="There are none.">
      view cell(subject, field) {
        match field {
          "name" => <a class="row-link entry-title" href="/subjects/new?heading={subject.name}">
            {subject.name}
          </a>
          else => "{@table.cell_text(subject, field)}"
        }
      }
    </DataTable>
  </div>
}
