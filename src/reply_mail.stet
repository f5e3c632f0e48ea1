// Tells an asker that there's a reply, which may come years after they last signed in. The mail has
// only a link, so nothing about the inquiry leaves the server.
import error
import smtp
import server/backend { Tx }
import server/jobs
import server/mail
import ./account_mail
import ./mail_settings { Mailer }
import ./state { database }

// Each job holds an inquiry's id.
data Notices {}

Notices is jobs.Queue { name = "reply_notices" }

pub fn add_notice(edit tx: Tx, asker_id: Str, inquiry_id: Str) {
  Notices {}.add(edit tx, asker_id, inquiry_id)
}

// Runs until the server stops. `account_mail.send_links` logs what's wrong with the settings.
pub fn send_notices() {
  (mailer, site_url) = account_mail.read_settings() catch _ { return }
  Notices {}.run_calls(database, :one_peer, job => send_notice(mailer, site_url, job))
}

// If this fails, it's called again later.
fn send_notice(mailer: Mailer, site_url: Href, job: jobs.Job<Text>) {
  stored = database.state().inquiries.get(job.value) else panic("an inquiry is never deleted")
  asker = database.members().get(stored.owner) else return
  if asker.disabled { return }

  address = smtp.Address.parse_international(asker.name)
    else fail jobs.give_up(error.other("the asker's address isn't valid"))
  link: Href = "{site_url}/inquiries/{job.value}"
  message = smtp.Mail {
    sender: smtp.Mailbox { name: "", address: mailer.sender },
    to: [smtp.Mailbox { name: "", address }],
    subject: "A reply to your village history inquiry",
    text: "The historical society has replied to your inquiry. You can read the reply, and see which sources were checked, here:\n\n{link}\n",
  }

  with mail.Transport = mailer.relay {
    jobs.require_sent(mail.try_send(job.idempotency_key, message))
  }
}
