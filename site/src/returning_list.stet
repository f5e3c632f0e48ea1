// The inquiries that saving a form would bring back.
import ../../src/mention { Mention }

pub view ReturningList(inquiries: [Mention], empty: Str) {
  if inquiries.is_empty() {
    <p class="muted">{empty}</p>
  } else {
    <ul class="entries">
      for inquiry in inquiries {
        <li>
          <p>
            <strong>"{inquiry.subject}, {inquiry.years.label()}"</strong>", from {inquiry.asker}"
          </p>
        </li>
      }
    </ul>
  }
}
