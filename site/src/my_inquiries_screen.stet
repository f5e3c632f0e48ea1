// An asker's own inquiries.
import icons { Icon }
import locale
import ../../src/asking { OwnInquiry }
import ./labels { InquiryIcon, StatusBadge }
import ./layout { PageHeading, Shell }

view MyInquiriesScreen() at "/inquiries" in Shell {
  live inquiries = await Server.asking.mine()

  <PageHeading
    title="My inquiries"
    subtitle="We keep each question until it's answered or you withdraw it."
  >
    <a class="button primary" href="/ask">"Ask a question"</a>
  </PageHeading>
  if @inquiries.is_empty() {
    <div class="empty">
      <Icon name={icons.mail}/>
      <h2>"You haven't asked anything yet"</h2>
      <p>"Who lived in your house? Where was the forge? Our volunteers will look it up."</p>
    </div>
  }
  <ul class="cards">
    for inquiry in @inquiries { <InquiryCard inquiry={inquiry}/> }
  </ul>
}

view InquiryCard(inquiry: OwnInquiry) {
  <li class="card">
    <h2>
      <InquiryIcon kind={inquiry.letter.kind}/>
      <a href="/inquiries/{inquiry.id}">{inquiry.letter.subject}</a>
    </h2>
    <small class="muted">
      "{inquiry.letter.years.label()} · asked {locale.moment_date(inquiry.asked_at)}"
    </small>
    <p class="excerpt">{inquiry.letter.question}</p>
    <div class="row">
      <StatusBadge status={inquiry.status}/>
      <small class="muted end">
        "{inquiry.checked.size.with_noun("source", "sources")} checked"
      </small>
    </div>
  </li>
}
