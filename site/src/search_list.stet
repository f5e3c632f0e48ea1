// The searches that have been made for an inquiry, with their notes.
import icons { Icon }
import locale
import ../../src/research { LoggedSearch }
import ./labels { OutcomeBadge }
import ./lead_list { SourceHeading }

pub view SearchList(searches: [LoggedSearch]) {
  <div class="stack" id="searches">
    <hgroup>
      <h2>"Searched ({searches.size})"</h2>
      <p>"The asker sees which sources were checked, but not the notes."</p>
    </hgroup>
    <ol class="entries">
      for logged in searches key logged.source.id { <SearchRow logged={logged}/> }
    </ol>
  </div>
}

view SearchRow(logged: LoggedSearch) {
  <li>
    <div class="row">
      <SourceHeading source={logged.source}/>
      <OutcomeBadge outcome={logged.notes.outcome}/>
    </div>
    if not logged.notes.text.is_blank() {
      <p class="private-note"><Icon name={icons.lock}/>{logged.notes.text}</p>
    }
    <div class="row byline">
      <small class="muted">"{logged.volunteer}, {locale.moment_date(logged.searched_at)}"</small>
    </div>
  </li>
}
