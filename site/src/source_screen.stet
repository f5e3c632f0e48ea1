// One source. A volunteer who has it off the shelf can search it for every inquiry in one sitting.
import calls
import icons { Icon }
import locale
import router
import widgets/dialog
import ../../src/catalog { ListedSource }
import ../../src/desk { Summary }
import ../../src/source_uses { NeededSearch, PastSearch }
import ./inquiry_parts { CoverageBar }
import ./labels { OutcomeBadge, StatusBadge, UnreadBadge, source_kind_label }
import ./layout { Shell }
import ./lead_list { MatchedSubject }
import ./search_forms { LogLeadDialog }
import ./search_list { MadeFor }

view SourceScreen(id: Text) at "/catalog/{id}" in Shell {
  live found = await Server.source_uses.of_source(id)
  live details = @found.entry.details

  <title>{@details.title}</title>
  <header>
    <hgroup class="stack tight">
      <p class="eyebrow"><Icon name={icons.book_open}/>{source_kind_label(@details.kind)}</p>
      <h1>{@details.title}</h1>
    </hgroup>
    <div class="row">
      if @found.searched.is_empty() { <RemoveButton source={@found.entry}/> }
      <a class="button" href="/catalog/{id}/correct">"Edit details"</a>
    </div>
  </header>
  <div class="dossier">
    <CatalogCard source={@found.entry}/>
    <div class="stack loose">
      <ToSearchList source={@found.entry} inquiries={@found.to_search}/>
      if not @found.searched.is_empty() { <SearchedList searched={@found.searched}/> }
    </div>
  </div>
}

view RemoveButton(source: ListedSource) {
  live decision = calls.deciding_on(source)

  <button
    class="ghost"
    on.click={
      if await dialog.confirm(
        "Remove {source.details.title} from the catalog?",
        accept: "Remove it",
        is_destructive: true,
      ) {
        await Server.catalog.remove(@decision.seen)
        router.replace("/catalog")
      }
    }
  >
    "Remove"
  </button>
}

view CatalogCard(source: ListedSource) {
  details = source.details

  <div class="stack">
    <h2>"Catalog card"</h2>
    <dl class="card facts">
      <dt>"Subjects"</dt>
      <dd>{details.subjects.join(" · ")}</dd>
      <dt>"Years"</dt>
      <dd>{details.years.label()}</dd>
      if not details.shelf.is_blank() { <dt>"Kept at"</dt><dd>{details.shelf}</dd> }
      if not details.donor.is_blank() { <dt>"Given by"</dt><dd>{details.donor}</dd> }
      <dt>"Added"</dt>
      <dd>{locale.moment_date(source.added_at)}</dd>
    </dl>
  </div>
}

view ToSearchList(source: ListedSource, inquiries: [NeededSearch]) {
  var logging_for: Text? = none

  <div class="stack" id="to-search">
    <h2>"Inquiries to search it for ({inquiries.size})"</h2>
    if inquiries.is_empty() {
      <p class="muted">"No unanswered inquiry needs this source at the moment."</p>
    } else {
      <ul class="entries">
        for needed in inquiries key needed.inquiry.id {
          inquiry = needed.inquiry

          <li>
            <div class="row">
              <InquiryLink inquiry={inquiry}/>
              <StatusBadge status={inquiry.status}/>
              <button
                aria-label="Log a search for {inquiry.asker}: {inquiry.subject}"
                on.click={@logging_for = inquiry.id}
              >
                "Log a search"
              </button>
            </div>
            <p class="excerpt">{inquiry.question}</p>
            <MatchedSubject name={needed.matched_subject}/>
            <CoverageBar asked={inquiry.years} covered={source.details.years}/>
          </li>
        }
      </ul>
    }
  </div>
  if @logging_for is some(inquiry_id) {
    <LogLeadDialog
      inquiry_id={inquiry_id}
      source_id={source.id}
      title={source.details.title}
      on.close={@logging_for = none}
    />
  }
}

view SearchedList(searched: [PastSearch]) {
  <div class="stack" id="searched">
    <h2>"Already searched for ({searched.size})"</h2>
    <ul class="entries">
      for past in searched key past.inquiry.id {
        <li>
          <div class="row">
            <InquiryLink inquiry={past.inquiry}/><OutcomeBadge outcome={past.outcome}/>
          </div>
          <MadeFor filing={past.made_for}/>
        </li>
      }
    </ul>
  </div>
}

view InquiryLink(inquiry: Summary) {
  <div class="entry-heading">
    <a class="entry-title" href="/desk/{inquiry.id}">
      "{inquiry.subject}, {inquiry.years.label()}"
    </a>
    <small class="muted">"{inquiry.asker}, {locale.moment_date(inquiry.asked_at)}"</small>
    if inquiry.has_unread_message { <UnreadBadge/> }
  </div>
}
