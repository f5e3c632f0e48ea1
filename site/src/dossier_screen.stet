// Where a volunteer works on one inquiry.
import ../../src/research
import ./inquiry_parts { InquiryHeading, QuestionCard }
import ./layout { Shell }
import ./lead_list { LeadList }
import ./search_list { SearchList }

view DossierScreen(id: Text) at "/desk/{id}" in Shell {
  live dossier = await Server.research.dossier(id)

  <InquiryHeading letter={@dossier.letter} status={@dossier.status}/>
  <div class="dossier">
    <div class="stack">
      <h2>"Correspondence"</h2>
      <QuestionCard
        question={@dossier.letter.question}
        asker={@dossier.asker}
        asked_at={@dossier.asked_at}
      />
    </div>
    <div class="stack loose">
      <LeadList inquiry_id={id} dossier={@dossier}/>
      if not @dossier.searches.is_empty() { <SearchList searches={@dossier.searches}/> }
    </div>
  </div>
}
