// Sending an answer, or a report that nothing turned up.
import calls
import widgets/toasts
import ../../src/replies { ReplyKind }
import ../../src/research { Dossier }
import ./correspondence { HistoryLine }
import ./form_parts { FormButtons, LongField, WritingDialog }
import ./search_list { MadeFor, PrivateNote }

const usual_report = "Nothing has turned up so far. We'll keep your question, and look again when a promising source arrives."

pub view ReplyDialog(dossier: Dossier, kind: ReplyKind, on.close) {
  live decision = calls.deciding_on(dossier.standing)

  <WritingDialog label="Reply to {dossier.asker}" on.close={on.close()}>
    <form
      id="writing"
      key={"{dossier.standing.id} {kind.name}"}
      on.submit={
        await Server.replies.send(@decision.seen, kind, form)
        toasts.show("Your reply has been sent to {dossier.asker}.", kind: :success)
        on.close()
      }
    >
      match kind {
        :answer => {
          <h2>"Answer {dossier.asker}"</h2>
          <Finds dossier={dossier}/>
          <LongField label="Your answer" name="text" required/>
        }
        :nothing_found => {
          <h2>"Tell {dossier.asker} that nothing turned up"</h2>
          <LooseEnds dossier={dossier}/>
          <LongField label="Your report" name="text" value={usual_report} required/>
        }
      }
      <NewMessages dossier={dossier}/>
      <FormButtons accept="Send" on.cancel={on.close()}/>
    </form>
  </WritingDialog>
}

// The dialog covers the notes that an answer is written from, so it repeats them.
view Finds(dossier: Dossier) {
  for logged in dossier.searches if logged.notes.outcome is :found key logged.source.id {
    <div class="find stack tight">
      <PrivateNote text="{logged.source.title}: {logged.notes.text}"/>
      <MadeFor filing={logged.made_for}/>
    </div>
  }
}

// It covers the correspondence too, and a reply mustn't clear the flag of a message that it didn't
// show. One that's shown stays, even if someone else marks it as read meanwhile.
view NewMessages(dossier: Dossier) {
  var unread_from = dossier.unread_from
  live messages = dossier.history[@unread_from..].filter(it => it.step is :message(_))
  live count = @messages.size

  task show_newest {
    run while @count > 0
    restart on @count

    _ = await Window.next_frame()
    Window.scroll_into_view("message-{@count}")
  }

  if @count > 0 {
    <div class="new-messages stack tight">
      <strong role="status">
        "{dossier.asker} wrote again: {@count.with_noun("message", "messages")}"
      </strong>
      <div class="stack tight" role="group" aria-label="New messages" tabindex="0">
        for i, happened in @messages key i {
          <div id="message-{i + 1}"><HistoryLine happened={happened} asker={dossier.asker}/></div>
        }
      </div>
    </div>
  }
}

view LooseEnds(dossier: Dossier) {
  if not dossier.leads.is_empty() {
    <p class="alert warning">
      "{dossier.leads.size.with_noun("matching source hasn't", "matching sources haven't")} been searched. The inquiry will still leave the desk."
    </p>
  }
  if not dossier.standing.finds.is_empty() {
    <p class="alert warning">
      "{dossier.standing.finds.size.with_noun("search", "searches")} found something."
    </p>
  }
}
