// An asker's own inquiries.
import locale
import ../../src/asking { OwnInquiry }
import ./labels { InquiryIcon, StatusBadge }
import ./layout { Layout }

view MyInquiriesScreen() at "/" in Layout {
  live inquiries = await Server.asking.mine()

  <title>"My inquiries"</title>
  <header>
    <h1>"My inquiries"</h1>
    <a class="button primary" href="/ask">"Ask a question"</a>
    <button on.click={Server.sign_out("/")}>"Sign out"</button>
  </header>
  if @inquiries.is_empty() { <p class="empty">"You haven't asked anything yet."</p> }
  <ul class="cards">
    for inquiry in @inquiries { <InquiryCard inquiry={inquiry}/> }
  </ul>
}

view InquiryCard(inquiry: OwnInquiry) {
  <li class="card">
    <h2><InquiryIcon kind={inquiry.letter.kind}/>{inquiry.letter.subject}</h2>
    <small class="muted">
      "{inquiry.letter.years.label()} · asked {locale.moment_date(inquiry.asked_at)}"
    </small>
    <p class="excerpt">{inquiry.letter.question}</p>
    <StatusBadge status={inquiry.status}/>
  </li>
}
