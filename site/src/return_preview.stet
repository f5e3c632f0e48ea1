// The inquiries that saving a form would bring back.
import ../../src/mention { Mention }

// It goes beside a form. `given` is none until that has what the preview `needs`.
pub view ReturnPreview<T: Copy + Owned>(given: T?, needs: Str, preview: view(T)) {
  <aside class="stack" id="returning" aria-live="polite">
    <h2>"What it will bring back"</h2>
    if given is some(ready) {
      preview(ready)
    } else {
      <p class="muted">"Give {needs}, to see which waiting inquiries will return to the desk."</p>
    }
  </aside>
}

pub view ReturningList(inquiries: [Mention], empty: Str) {
  if inquiries.is_empty() {
    <p class="muted">{empty}</p>
  } else {
    <ul class="entries">
      for inquiry in inquiries {
        <li>
          <p>
            <strong>"{inquiry.subject}, {inquiry.years.label()}"</strong>", from {inquiry.asker}"
          </p>
        </li>
      }
    </ul>
  }
}
