// Changing an inquiry's subject or years.
import editing { Draft }
import widgets/dialog
import ../../src/asking { Letter }
import ../../src/refiling { Filing }
import ./form_parts { FormButtons, SubjectField, YearsFields }

pub view RefileDialog(id: Text, letter: Letter, search_count: Int, on.close) {
  var draft = Draft.of(Filing { subject: letter.subject, years: letter.years })

  <dialog.Dialog aria-label="Refile this inquiry" on.close={on.close()}>
    <form
      edits={edit @draft}
      key={id}
      on.submit={
        await Server.refiling.refile(id, form)
        on.close()
      }
    >
      <h2>"Refile this inquiry"</h2>
      <p class="muted">
        "Sources are matched by subject and years. The asker will see this change."
      </p>
      if search_count > 0 {
        <p class="alert warning">
          "{search_count.with_noun("logged search", "logged searches")} will still count. Strike out any that needs doing again."
        </p>
      }
      <SubjectField subject={edit @draft.subject}/>
      <YearsFields span={edit @draft.years}/>
      <FormButtons accept="Save" on.cancel={on.close()}/>
    </form>
  </dialog.Dialog>
}
