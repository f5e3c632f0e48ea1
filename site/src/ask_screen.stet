// The form for writing to the society.
import editing { Draft }
import router
import ../../src/asking { Letter }
import ../../src/inquiry { InquiryKind }
import ./form_parts { YearsFields }
import ./labels { InquiryIcon, inquiry_kind_label }
import ./layout { Field, Layout }

view AskScreen() at "/ask" in Layout {
  var draft = Draft<Letter>.blank()

  <title>"Ask the society"</title>
  <header>
    <hgroup>
      <h1>"Ask the society"</h1>
      <p>"Only you and our volunteers can read what you send."</p>
    </hgroup>
  </header>
  <form
    class="card sheet"
    edits={edit @draft}
    key={1}
    on.submit={
      _ = await Server.asking.ask(form)
      router.push("/")
    }
  >
    <fieldset class="choices">
      <legend>"What is it about?"</legend>
      for kind in InquiryKind.all {
        <label>
          <input type="radio" value={kind} checked={edit @draft.kind}/>
          <InquiryIcon kind={kind}/>
          {inquiry_kind_label(kind)}
        </label>
      }
    </fieldset>
    <Field label="Subject" value={edit @draft.subject} required/>
    <YearsFields span={edit @draft.years}/>
    <div>
      <label>
        "Your question"
        <textarea
          value={edit @draft.question}
          placeholder="What would you like to find out, and what do you know already?"
          required
        ></textarea>
      </label>
    </div>
    <footer><button class="primary">"Send inquiry"</button></footer>
  </form>
}
