// The sources that are still to be searched for an inquiry.
import ../../src/research { Dossier, SourceLine }
import ./inquiry_parts { CoverageBar }
import ./labels { source_kind_label }

pub view LeadList(dossier: Dossier) {
  <div class="stack" id="leads">
    <hgroup>
      <h2>"Not yet searched ({dossier.leads.size})"</h2>
      if dossier.leads.size > 1 { <p>"The best overlap comes first."</p> }
    </hgroup>
    if dossier.leads.is_empty() {
      <p class="muted">"No unsearched source shares this subject and any of these years."</p>
    } else {
      <ol class="entries">
        for lead in dossier.leads {
          <li>
            <div class="row"><SourceHeading source={lead}/></div>
            <CoverageBar asked={dossier.letter.years} covered={lead.years}/>
          </li>
        }
      </ol>
    }
  </div>
}

pub view SourceHeading(source: SourceLine) {
  <div class="entry-heading">
    <span class="entry-title">{source.title}</span>
    <small class="muted">
      "{source_kind_label(source.kind)} · {source.years.label()}"
      if not source.shelf.is_blank() { " · {source.shelf}" }
    </small>
  </div>
}
