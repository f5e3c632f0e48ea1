// Adding a message to an inquiry of one's own.
import widgets/toasts
import ../../share/message_limit { max_messages }
import ../../src/messages
import ./form_parts { FormButtons, LongField, WritingDialog }

pub view MessageDialog(id: Text, on.close) {
  <WritingDialog label="Add to your inquiry" on.close={on.close()}>
    <form
      id="writing"
      key={id}
      on.submit={
        await Server.messages.send(id, form)
        toasts.show("Your message has been sent.", kind: :success)
        on.close()
      }
    >
      <h2>"Add to your inquiry"</h2>
      <p class="muted">
        "Tell us anything that you've remembered. You can send up to {max_messages} messages, and can't change one once it's sent."
      </p>
      <LongField label="Your message" name="text" required/>
      <FormButtons accept="Send" on.cancel={on.close()}/>
    </form>
  </WritingDialog>
}
