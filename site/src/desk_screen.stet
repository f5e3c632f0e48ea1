// The volunteers' desk, with a tray for each stage of an inquiry.
import locale
import extra/data_table { DataTable, Query, ServerPage, column }
import widgets/tabs
import ../../src/desk { Summary, Tray }
import ../../src/mention { Mention }
import ./labels { InquiryIcon, OutcomeBadge, StatusBadge, UnreadBadge }
import ./layout { PageHeading, Shell }

table tray_label(tray: Tray) -> Str {
  :on_desk   => "On the desk"
  :waiting   => "Waiting"
  :answered  => "Answered"
  :withdrawn => "Withdrawn"
}

table empty_message(tray: Tray) -> Str {
  :on_desk   => "The desk is clear. New and returning inquiries will appear here."
  :waiting   => "When nothing turns up, an inquiry waits here for a promising source."
  :answered  => "No inquiry has been answered yet."
  :withdrawn => "Nobody has withdrawn an inquiry."
}

view DeskScreen(
  edit tray: Tray = :on_desk,
  edit search: Text = "",
  edit sort: Text = "",
  edit page: Int = 1,
  edit page_size: Int = 25,
) at "/desk" in Shell {
  live query = Query { search: @search, sort: @sort, page: @page, page_size: @page_size }

  // An awaited query runs before the view is drawn, so it can use the parameters but not `@query`.
  live contents = await Server.desk.list(@tray, Query {
    search: @search,
    sort: @sort,
    page: @page,
    page_size: @page_size,
  })

  fn show(wanted: Query) { (@search, _, @sort, @page, @page_size) = wanted.parts() }

  <PageHeading
    title="The inquiry desk"
    subtitle="New questions, and old ones that a promising source has brought back."
  />
  if not @contents.unread.is_empty() {
    <Notice
      class="alert warning"
      id="unread"
      heading="Asker wrote again, on {@contents.unread.size.with_noun("inquiry", "inquiries")}."
      lines={@contents.unread.map(it => (it.inquiry.value, some(it.since)))}
    />
  }
  <tabs.Tabs
    id="trays"
    aria-label="Trays"
    items={Tray.all}
    selected={@tray}
    on.select={
      @tray = value
      show(Query {})
    }
  >
    view label(item) {
      "{tray_label(item)} "
      <span class="badge">"{@contents.sizes.first_where(it => it.tray == item)?.size else 0}"</span>
    }
  </tabs.Tabs>
  <tabs.Panel id="trays">
    if not @contents.waiting_finds.is_empty() {
      <Notice
        class="alert success"
        id="finds"
        heading="{@contents.waiting_finds.size.with_noun("waiting inquiry has", "waiting inquiries have")} a find."
        lines={@contents.waiting_finds.map(it => (it.inquiry.value, none))}
      />
    }
    <InquiryTable
      key={@tray}
      found={@contents.inquiries}
      tray={@tray}
      query={@query}
      on.query={show(value)}
    />
  </tabs.Panel>
}

// Links to each inquiry, and gives its date if it has one.
view Notice(heading: Str, lines: [(Mention, Moment?)], ...div) {
  <div ...>
    <strong>{heading}</strong>
    <ul>
      for (inquiry, date) in lines key inquiry.id {
        <li>
          <a href="/desk/{inquiry.id}">"{inquiry.subject}, {inquiry.years.label()}"</a>
          " "
          <small>
            "from {inquiry.asker}"
            if date is some(at) { ", {locale.moment_date(at)}" }
          </small>
        </li>
      }
    </ul>
  </div>
}

view InquiryTable(found: ServerPage<Summary>, tray: Tray, query: Query, on.query: Query) {
  live columns = [
    column("subject", "Inquiry", cell_class: "wrap"),
    column("years.first", "Years"),
    column("asker", "From"),
    column("asked_at", "Asked"),
    column("search_count", "Searched"),
    column("lead_count", "To search", hidden: tray is :answered | :withdrawn),
  ]
  live table = data_table.table(
    found.rows,
    inquiry => inquiry.id,
    @columns,
    query,
    server_total: found.total,
    is_loading: found.query != query,
    on.query: on.query(value),
  )

  <DataTable table={@table} label="Inquiries" empty={empty_message(tray)}>
    view cell(inquiry, field) {
      match field {
        "subject" => <InquiryCell inquiry={inquiry}/>
        "years.first" => "{inquiry.years.label()}"
        "asked_at" => "{locale.moment_date(inquiry.asked_at)}"
        else => "{@table.cell_text(inquiry, field)}"
      }
    }
  </DataTable>
}

view InquiryCell(inquiry: Summary) {
  <div class="inquiry-cell">
    <div class="row">
      <InquiryIcon kind={inquiry.kind}/>
      <a class="row-link entry-title" href="/desk/{inquiry.id}">{inquiry.subject}</a>
      if inquiry.status is :returned { <StatusBadge status={inquiry.status}/> }
      if inquiry.has_unread_message { <UnreadBadge/> }
      if inquiry.has_unsent_find { <OutcomeBadge outcome={:found}/> }
    </div>
    <small class="muted excerpt">{inquiry.question}</small>
  </div>
}
