// Every source, in a table.
import fields
import icons { Icon }
import locale
import extra/data_table { DataTable, column }
import ../../src/catalog { ListedSource }
import ./labels { source_kind_label }
import ./layout { PageHeading, Shell }

data Line {
  id: Text,
  title: Text,
  kind: Text,
  subjects: Text,
  first_year: Int,
  years: Text,
  shelf: Text,
  added_at: Moment,
}

Line is fields.Fields

fn Line.new(source: ListedSource) -> Line {
  details = source.details
  Line {
    id: source.id,
    title: details.title,
    kind: source_kind_label(details.kind),
    subjects: details.subjects.join(" · "),
    first_year: details.years.first,
    years: details.years.label(),
    shelf: details.shelf,
    added_at: source.added_at,
  }
}

view CatalogScreen() at "/catalog" in Shell {
  live sources = await Server.catalog.list()
  live columns = [
    column("title", "Source", cell_class: "wrap"),
    column("kind", "Kind", filter: true),
    column("subjects", "Subjects", sortable: false, cell_class: "wrap"),
    column("first_year", "Years", also_shows: ["years"]),
    column("shelf", "Kept at", cell_class: "wrap"),
    column("added_at", "Added", cell_class: "wide-only"),
  ]
  live table = data_table.table(@sources.map(source => Line(source)), line => line.id, @columns)

  <PageHeading title="Catalog" subtitle="What the society holds, by subject and years covered.">
    <a class="button primary" href="/catalog/new"><Icon name={icons.plus}/>"Add a source"</a>
  </PageHeading>
  <DataTable table={@table} label="Sources" empty="Nothing has been cataloged yet.">
    view cell(line, field) {
      match field {
        "title" => <a class="row-link entry-title" href="/catalog/{line.id}">{line.title}</a>
        "first_year" => "{line.years}"
        "added_at" => "{locale.moment_date(line.added_at)}"
        else => "{@table.cell_text(line, field)}"
      }
    }
  </DataTable>
}
