// The form for writing to the society.
import editing { Draft }
import router
import ../../src/asking { Letter }
import ../../src/inquiry { InquiryKind }
import ./form_parts { LongField, SubjectField, YearsFields }
import ./labels { InquiryIcon, inquiry_kind_label }
import ./layout { PageHeading, Shell }

view AskScreen() at "/ask" in Shell {
  var draft = Draft<Letter>.blank()

  <PageHeading
    title="Ask the society"
    subtitle="Only you and our volunteers can read what you send."
  />
  <div class="with-aside">
    <form
      class="card"
      edits={edit @draft}
      key={1}
      on.submit={
        id = await Server.asking.ask(form)
        router.push("/inquiries/{id}")
      }
    >
      <fieldset class="choices">
        <legend>"What is it about?"</legend>
        for kind in InquiryKind.all {
          <label>
            <input type="radio" value={kind} checked={edit @draft.kind}/>
            <InquiryIcon kind={kind}/>
            {inquiry_kind_label(kind)}
          </label>
        }
      </fieldset>
      <SubjectField subject={edit @draft.subject}/>
      <YearsFields span={edit @draft.years}/>
      <LongField
        label="Your question"
        value={edit @draft.question}
        placeholder="What would you like to find out, and what do you know already?"
        required
      />
      <footer><button class="primary">"Send inquiry"</button></footer>
    </form>
    <Tips/>
  </div>
}

view Tips() {
  <aside class="stack">
    <h2>"What helps us"</h2>
    <p>
      <strong>"One subject at a time."</strong>
      " To ask about a house and a trade, send two inquiries."
    </p>
    <p>
      <strong>"Generous years."</strong>
      " We match sources by the years that they cover, so go wide if you aren't sure."
    </p>
    <p>
      <strong>"Names and spellings."</strong> " Old records seldom spell a name the same way twice."
    </p>
  </aside>
}
