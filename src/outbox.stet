// The queue of reminders, with its retries and refusals.
part outbox_upgrades

import json { Json }
import logging
import smtp
import server/backend { Tx }
import server/jobs
import server/mail
import server/members
import server/rules
import ./account_mail
import ./irish_time
import ./letter { draw_up }
import ./mail_settings { Mailer }
import ./person { Person }
import ./state { database, State }

// A reminder can wait for days if the relay is down, so it holds only ids, and its letter is drawn
// up at each try. outbox_upgrades.stet says how it's saved, and why it has defaults.
data Reminder { topic_id: Text = "", member_id: Text = "" }

data Outbox {}

Outbox is jobs.Queue {
  name = "reminders"
  Value = Reminder
}

// Where someone's reminders go. Until they've accepted their invitation, the address may be a
// stranger's, so they can't be emailed.
pub fn address_of(account: members.Member?) -> Text? {
  claim result == if account is some(found) and not found.invited { some(found.name) } else { none }

  found = try account
  if found.invited { none } else { found.name }
}

pub fn queue(edit tx: Tx, topic_id: Str, member: Person) {
  Outbox {}.add(edit tx, topic_id, Reminder { topic_id, member_id: member.id })
}

pub fn drop_waiting(edit tx: Tx, topic_id: Str) { Outbox {}.remove_for(edit tx, topic_id) }

// Sends what's waiting until the server stops. account_mail logs what's wrong with the settings.
pub fn deliver() {
  (mailer, site_url) = account_mail.read_settings() catch _ { return }
  retry_given_up()

  // The queue needs no time limit, since `draw_up` drops a reminder once its discussion has passed.
  Outbox {}.run(
    database,
    :one_peer,
    job => send_one(mailer, site_url, job),
    save_outcome,
    options: jobs.Options { give_up: :not_ever },
  )
}

// The ways in which a reminder can stop waiting.
type Outcome = sent | refused | not_needed

fn save_outcome(edit db: State, edit tx: Tx, reminder: Reminder, outcome: Outcome) {
  if outcome is :refused {
    db.refused.put((reminder.topic_id, reminder.member_id), tx.now)
  }
}

// If this fails, it's called again later.
fn send_one(mailer: Mailer, site_url: Href, job: jobs.Job<Reminder>) -> Outcome {
  // The harm: a stranger at a mistyped address reads a member's name, and what they've missed.
  claim before mail.try_send_smtp(_, key, _, _, _) {
    key == job.idempotency_key
      and last members.Members.get(_, id) returned some(account)
      and id == job.value.member_id
      and not account.invited
  }

  // The harm: a reminder stops waiting, though it's needed and the relay hasn't taken it.
  claim if succeeds and result is :sent { mail.try_send_smtp returned :done(_) }
  claim if succeeds and result is :not_needed { draw_up returned none or address_of returned none }

  Reminder { topic_id, member_id } = job.value
  now = irish_time.at(Clock.now())
  drawn = draw_up(database.state(), topic_id, member_id, now) else return :not_needed
  address = address_if_accepted(member_id) else return :not_needed
  recipient = smtp.Address.parse_international(address) else return :refused
  message = smtp.Mail {
    sender: smtp.Mailbox { name: "", address: mailer.sender },
    to: [smtp.Mailbox { name: "", address: recipient }],
    subject: drawn.subject(),
    text: drawn.text("{site_url}/record"),
  }

  // The text may differ between tries, but if one has arrived, a mailbox is right to hide the next.
  verdict = mail.try_send_smtp(mailer.relay, job.idempotency_key, message)
  if verdict is :give_up(reason, _) {
    logging.warn("a reminder won't be sent: {reason}")
    return :refused
  }

  jobs.require_sent(verdict)
  :sent
}
