// One inquiry, as its asker sees it.
import icons { Icon }
import locale
import ../../src/asking { CheckedSource }
import ./correspondence { Correspondence }
import ./inquiry_parts { InquiryHeading }
import ./labels { source_kind_label }
import ./layout { Shell }

view OwnInquiryScreen(id: Text) at "/inquiries/{id}" in Shell {
  live inquiry = await Server.asking.one(id)

  <InquiryHeading letter={@inquiry.letter} status={@inquiry.status}/>
  <div class="dossier">
    <Correspondence
      question={@inquiry.letter.question}
      asker="You"
      asked_at={@inquiry.asked_at}
      history={@inquiry.history}
    />
    <CheckedList checked={@inquiry.checked}/>
  </div>
}

view CheckedList(checked: [CheckedSource]) {
  <div class="stack" id="checked">
    <h2>"Sources checked for you ({checked.size})"</h2>
    if checked.is_empty() {
      <p class="muted">"No source has been checked."</p>
    } else {
      <ol class="entries">
        for i, source in checked key i {
          <li>
            <div class="row">
              <Icon name={icons.book_check}/>
              <div class="entry-heading">
                <span class="entry-title">{source.title}</span>
                <small class="muted">
                  "{source_kind_label(source.kind)} · {source.years.label()} · checked {locale.moment_date(source.checked_at)}"
                </small>
              </div>
            </div>
          </li>
        }
      </ol>
    }
  </div>
}
