// The searches that have been made for an inquiry, with their notes.
import calls
import icons { Icon }
import locale
import widgets/dialog
import ../../src/research { EarlierFiling, LoggedSearch }
import ../../src/searching
import ./labels { OutcomeBadge }
import ./lead_list { SourceHeading }
import ./search_forms { AmendDialog }

pub view SearchList(inquiry_id: Text, searches: [LoggedSearch], is_frozen: Bool) {
  <div class="stack" id="searches">
    <hgroup>
      <h2>"Searched ({searches.size})"</h2>
      <p>"The asker sees which sources were checked, but not the notes."</p>
    </hgroup>
    <ol class="entries">
      for logged in searches key logged.source.id {
        <SearchRow logged={logged}>
          if logged.may_change and not is_frozen {
            <SearchButtons inquiry_id={inquiry_id} logged={logged}/>
          }
        </SearchRow>
      }
    </ol>
  </div>
}

view SearchRow(logged: LoggedSearch, children: view()) {
  <li>
    <div class="row">
      <SourceHeading source={logged.source}/>
      <OutcomeBadge outcome={logged.notes.outcome}/>
    </div>
    <MadeFor filing={logged.made_for}/>
    if not logged.notes.text.is_blank() {
      <PrivateNote text={logged.notes.text}/>
    }
    <div class="row byline">
      <small class="muted">"{logged.volunteer}, {locale.moment_date(logged.searched_at)}"</small>
      children()
    </div>
  </li>
}

// This goes wherever a volunteer is shown a search.
pub view MadeFor(filing: EarlierFiling?) {
  if filing is some(earlier) {
    <p class="made-for">
      <Icon name={icons.folder_pen}/>"Searched for “{earlier.subject}, {earlier.years.label()}”"
    </p>
  }
}

pub view PrivateNote(text: Str) {
  <p class="private-note"><Icon name={icons.lock}/>{text}</p>
}

view SearchButtons(inquiry_id: Text, logged: LoggedSearch) {
  live decision = calls.deciding_on(logged.notes)
  var is_amending = false

  action strike_out() {
    skip if running

    is_sure = await dialog.confirm(
      "Strike out this search?",
      detail: "Its notes will be deleted, and {logged.source.title} will count as unsearched again.",
      accept: "Strike it out",
      is_destructive: true,
    )
    if is_sure {
      await Server.searching.strike_out(inquiry_id, logged.source.id, @decision.seen)
    }
  }

  <button
    class="ghost small end"
    aria-label="Edit notes on {logged.source.title}"
    on.click={@is_amending = true}
  >
    "Edit notes"
  </button>
  <button
    class="ghost small"
    aria-label="Strike out the search of {logged.source.title}"
    on.click={strike_out()}
  >
    "Strike out"
  </button>
  if @is_amending {
    <AmendDialog
      inquiry_id={inquiry_id}
      source_id={logged.source.id}
      notes={logged.notes}
      on.close={@is_amending = false}
    />
  }
}
