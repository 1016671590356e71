// Mail that tells a keeper when something is waiting for them, or has passed to another. It names
// no credential and no person, since a mailbox is a poor place for a list of what's exposed.
// alerts.stet decides who hears of something to replace.
import error
import json { Json }
import smtp
import server/backend { Tx }
import server/jobs
import server/mail
import ./mail_settings { Mailer }
import ./state { database }

pub table Topic      | subject: Str {
  has_to_be_replaced | "A credential that you keep has to be replaced"
  requested          | "A colleague has requested a credential that you keep"
  named_keeper       | "You've been made the keeper of a credential"
  former_keeper      | "A credential that you kept has a new keeper"
  ready_to_replace   | "A credential that you keep is now ready to be replaced"
}

// What the mail says that they'll find on their to-do list.
table Topic.to_do_has(self) -> Str {
  :former_keeper => "the ones that you still keep"
  else           => "the details"
}

// Mail that an earlier build queued has these names.
pub Topic is Json {
  is_saved = true
  has_to_be_replaced as "exposed"
  ready_to_replace as "unblocked"
}

data Notice { keeper_id: Text, topic: Topic }

Notice is Json { is_saved = true }

data Notices {}

Notices is jobs.Queue {
  name = "notices"
  Value = Notice
}

// The mail is only sent if the change is saved. Nobody is told of what they did themselves.
pub fn queue(edit tx: Tx, keeper_id: Str, topic: Topic) {
  if keeper_id != tx.user_id {
    Notices {}.add(edit tx, keeper_id, Notice { keeper_id, topic })
  }
}

// Runs until the server stops. `account_mail.send_links` logs what's wrong with the settings.
pub fn send_queued() {
  mailer = mail_settings.mailer() catch _ { return }
  site_url = mail_settings.site_url() catch _ { return }
  Notices {}.run_calls(database, :one_peer, job => send(mailer, site_url, job))
}

// If this fails, it's called again later.
fn send(mailer: Mailer, site_url: Href, job: jobs.Job<Notice>) {
  member = database.members().get(job.value.keeper_id) else return

  // Someone who hasn't accepted their invitation hasn't shown that the address is theirs.
  if member.disabled or member.invited { return }
  address =
    smtp.Address.parse_international(member.name) else fail jobs.give_up(error.other("bad address"))

  topic = job.value.topic
  message = smtp.Mail {
    sender: smtp.Mailbox { name: "Keys to Change", address: mailer.sender },
    to: [smtp.Mailbox { name: "", address }],
    subject: topic.subject,
    text: "{topic.subject}.\n\nYour to-do list has {topic.to_do_has()}: {site_url}\n",
  }

  jobs.require_sent(mail.try_send_smtp(mailer.relay, job.idempotency_key, message))
}
