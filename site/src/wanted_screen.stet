// The subjects and years that waiting inquiries need.
import locale
import extra/data_table { DataTable, column }
import ../../src/wanted
import ./layout { PageHeading, Shell }

view WantedScreen() at "/wanted" in Shell {
  live wants = await Server.wanted.list()
  live columns = [
    column("subject", "Subject", cell_class: "wrap"),
    column("years", "Years wanted", sortable: false, cell_class: "wrap"),
    column("inquiry_count", "Inquiries waiting"),
    column("first_asked_at", "First asked"),
  ]
  live table = data_table.table(@wants, want => want.subject, @columns)

  <PageHeading
    title="Wanted"
    subtitle="What to ask donors for. A new source on any of these would bring an inquiry back."
  />
  <DataTable table={@table} label="Wanted subjects" empty="No inquiry is waiting for a source.">
    view cell(want, field) {
      match field {
        "subject" => <span class="entry-title">{want.subject}</span>
        "first_asked_at" => "{locale.moment_date(want.first_asked_at)}"
        else => "{@table.cell_text(want, field)}"
      }
    }
  </DataTable>
}
