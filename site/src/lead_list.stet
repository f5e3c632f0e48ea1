// The sources that are still to be searched for an inquiry.
import icons { Icon }
import ../../src/research { Dossier, SourceLine }
import ./inquiry_parts { CoverageBar }
import ./labels { source_kind_label }
import ./search_forms { LogHunchDialog, LogLeadDialog }

pub view LeadList(inquiry_id: Text, dossier: Dossier) {
  // The dialog isn't in its lead's row, which would go if someone else logged that source first.
  var logging: SourceLine? = none
  var is_logging_hunch = false

  <div class="stack" id="leads">
    <div class="row">
      <hgroup>
        <h2>"Not yet searched ({dossier.leads.size})"</h2>
        if dossier.leads.size > 1 { <p>"The best overlap comes first."</p> }
      </hgroup>
      <button class="link end" on.click={@is_logging_hunch = true}>"Log another source"</button>
    </div>
    if dossier.leads.is_empty() {
      <p class="muted">"No unsearched source shares this subject and any of these years."</p>
    } else {
      <ol class="entries">
        for lead in dossier.leads {
          <li>
            <div class="row">
              <SourceHeading source={lead}/>
              <button aria-label="Log a search of {lead.title}" on.click={@logging = lead}>
                "Log a search"
              </button>
            </div>
            <MatchedSubject name={lead.matched_subject}/>
            <CoverageBar asked={dossier.letter.years} covered={lead.years}/>
          </li>
        }
      </ol>
    }
  </div>
  if @logging is some(source) {
    <LogLeadDialog
      inquiry_id={inquiry_id}
      source_id={source.id}
      title={source.title}
      on.close={@logging = none}
    />
  }
  if @is_logging_hunch {
    <LogHunchDialog inquiry_id={inquiry_id} on.close={@is_logging_hunch = false}/>
  }
}

pub view SourceHeading(source: SourceLine) {
  <div class="entry-heading">
    <a class="entry-title" href="/catalog/{source.id}">{source.title}</a>
    <small class="muted">
      "{source_kind_label(source.kind)} · {source.years.label()}"
      if not source.shelf.is_blank() { " · {source.shelf}" }
    </small>
  </div>
}

// This goes with each lead, and shows only for one that matches through the index.
pub view MatchedSubject(name: Text?) {
  if name is some(matched) {
    <p class="matched"><Icon name={icons.list_tree}/>"Matches through “{matched}”"</p>
  }
}
