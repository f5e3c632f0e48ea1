// One inquiry, as its asker sees it.
import icons { Icon }
import locale
import widgets/dialog
import ../../share/inquiry_status { Status }
import ../../share/message_limit { max_messages }
import ../../src/asking { CheckedSource }
import ./correspondence { Correspondence }
import ./inquiry_parts { InquiryHeading }
import ./labels { source_kind_label }
import ./layout { Shell }
import ./message_dialog { MessageDialog }

table what_happens_next(status: Status) -> Str {
  :open      => "Your question is with our volunteers. Each source that they check will be listed here."
  :waiting   => "We've kept your question. It comes back to our desk when a source arrives on this subject and any of these years."
  :returned  => "A promising source has come to light, so we're taking another look."
  :answered  => "We've answered your question. Thank you for writing to us."
  :withdrawn => "You withdrew this question, so we won't look into it again."
}

view OwnInquiryScreen(id: Text) at "/inquiries/{id}" in Shell {
  live inquiry = await Server.asking.one(id)
  live is_unanswered = @inquiry.status.is_unanswered()
  live is_full = @inquiry.history.count(it => it.step is :message(_)) >= max_messages
  var is_writing = false

  action withdraw() {
    skip if running

    is_sure = await dialog.confirm(
      "Withdraw this inquiry?",
      detail: "We'll stop looking for good, even if a promising source arrives.",
      accept: "Withdraw it",
      decline: "Keep it",
      is_destructive: true,
    )
    if is_sure { await Server.asking.withdraw(id) }
  }

  <InquiryHeading letter={@inquiry.letter} status={@inquiry.status}>
    if @is_unanswered {
      <button on.click={withdraw()}>"Withdraw"</button>
      <button class="primary" disabled={@is_full} on.click={@is_writing = true}>
        "Add a message"
      </button>
    }
  </InquiryHeading>
  if @is_writing { <MessageDialog id={id} on.close={@is_writing = false}/> }
  <p class="next-step">
    {what_happens_next(@inquiry.status)}
    if @is_unanswered and @is_full {
      " You've sent {max_messages} messages, which is all that an inquiry takes."
    }
  </p>
  <div class="dossier">
    <Correspondence
      question={@inquiry.letter.question}
      asker="You"
      asked_at={@inquiry.asked_at}
      history={@inquiry.history}
    />
    <CheckedList checked={@inquiry.checked}/>
  </div>
}

view CheckedList(checked: [CheckedSource]) {
  <div class="stack" id="checked">
    <h2>"Sources checked for you ({checked.size})"</h2>
    if checked.is_empty() {
      <p class="muted">"No source has been checked."</p>
    } else {
      <ol class="entries">
        for i, source in checked key i {
          <li>
            <div class="row">
              <Icon name={icons.book_check}/>
              <div class="entry-heading">
                <span class="entry-title">{source.title}</span>
                <small class="muted">
                  "{source_kind_label(source.kind)} · {source.years.label()} · checked {locale.moment_date(source.checked_at)}"
                </small>
              </div>
            </div>
          </li>
        }
      </ol>
    }
  </div>
}
