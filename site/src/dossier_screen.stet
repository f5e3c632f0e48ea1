// Where a volunteer works on one inquiry.
import calls
import ../../src/messages
import ../../src/replies { ReplyKind }
import ../../src/research { Reading }
import ../../src/returns
import ./correspondence { Correspondence }
import ./inquiry_parts { InquiryHeading }
import ./layout { Shell }
import ./lead_list { LeadList }
import ./refile_dialog { RefileDialog }
import ./reply_dialog { ReplyDialog }
import ./search_list { SearchList }

view DossierScreen(id: Text) at "/desk/{id}" in Shell {
  live dossier = await Server.research.dossier(id)
  var replying: ReplyKind? = none
  var is_refiling = false

  <InquiryHeading letter={@dossier.letter} status={@dossier.status}>
    if @dossier.status.is_unanswered() {
      <button class="ghost" on.click={@is_refiling = true}>"Refile"</button>
    }
    if @dossier.status is :open | :returned
        or (@dossier.status is :waiting and @dossier.is_owed_a_reply) {
      <button on.click={@replying = :nothing_found}>"Report nothing found"</button>
    }
    if @dossier.status is :waiting and not @dossier.leads.is_empty() {
      <button on.click={await Server.returns.bring_back(id)}>"Bring back to the desk"</button>
    }
    match @dossier.status {
      :withdrawn => {}
      :answered => <button on.click={@replying = :answer}>"Send a further answer"</button>
      else => <button class="primary" on.click={@replying = :answer}>"Send an answer"</button>
    }
  </InquiryHeading>
  if @dossier.unread is some(reading) { <UnreadBanner reading={reading}/> }
  if @is_refiling {
    <RefileDialog
      id={id}
      letter={@dossier.letter}
      search_count={@dossier.searches.size}
      on.close={@is_refiling = false}
    />
  }
  if @replying is some(kind) {
    <ReplyDialog dossier={@dossier} kind={kind} on.close={@replying = none}/>
  }
  <div class="dossier">
    <Correspondence
      question={@dossier.letter.question}
      asker={@dossier.asker}
      asked_at={@dossier.asked_at}
      history={@dossier.history}
    />
    <div class="stack loose">
      if @dossier.status is not :withdrawn { <LeadList inquiry_id={id} dossier={@dossier}/> }
      if not @dossier.searches.is_empty() {
        <SearchList
          inquiry_id={id}
          searches={@dossier.searches}
          is_frozen={@dossier.status is :withdrawn}
        />
      }
    </div>
  </div>
}

view UnreadBanner(reading: Reading) {
  live decision = calls.deciding_on(reading)

  <div class="alert warning" id="flag">
    <strong>"Asker wrote again"</strong>
    <button on.click={await Server.messages.mark_read(@decision.seen)}>"Mark as read"</button>
  </div>
}
