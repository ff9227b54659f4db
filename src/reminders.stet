// Emails each member who is behind on a topic their own list of what to read.
import calls
import error
import json { Json }
import smtp
import server/backend { After, Staff, Tx, User }
import server/jobs
import server/mail
import ../share/clock { ClockTime }
import ./access
import ./account_mail
import ./coverage { Coverage }
import ./irish_time
import ./mail_settings { Mailer }
import ./person { Person }
import ./programme { Topic }
import ./saved_coverage
import ./state { database, State }

// This stops two of the secretariat from both sending the same reminders.
const least_gap = 1h

data Reminder { address: Text, subject: Text, text: Text }

Reminder is Json { is_saved = true }

data Outbox {}

Outbox is jobs.Queue {
  name = "reminders"
  Value = Reminder
}

// Returns how many members will be emailed.
export mutation send(_: Staff, topic_id: Text) -> After<Mailing, Int> {
  account_mail.check_can_send()
  After(Mailing { topic_id })
}

data Mailing { topic_id: Text }

Mailing is backend.Change {
  fn save(self, staff: Staff, edit db: State, edit tx: Tx) -> Int {
    claim before remind(_, topic, member, assessed) {
      (old db).topics.row(@topic_id) == topic
        and (old db).serving_members().has(member)
        and assessed == saved_coverage.of(old db, topic, member.id, irish_time.at(old tx.now))
        and is_behind(assessed)
    }

    claim if succeeds {
      every member in (old db).serving_members() {
        if is_behind(
          saved_coverage.of(old db, (old db).topic(@topic_id), member.id, irish_time.at(old tx.now))
        ) {
          remind(member: member) called
        }
      }
    }

    claim if succeeds { result == remind.calls.size }

    topic = db.topic(@topic_id)
    check_is_due(db, topic, tx.now)
    behind = members_behind(db, staff, topic, irish_time.at(tx.now))
    if behind.is_empty() { fail calls.invalid("Nobody needs a reminder now.") }

    // Any that are still waiting from last time are out of date.
    Outbox {}.remove_for(edit tx, @topic_id)
    for done, (member, assessed) in behind {
      invariant every (earlier, _) in behind[..done] { remind(member: earlier) called }

      remind(edit tx, topic, member, assessed)
    }

    db.reminded.put(@topic_id, tx.now)
    behind.size
  }
}

spec fn is_behind(assessed: Coverage) -> Bool {
  assessed.standing is :one_side | :no_side | :some_sides
}

fn members_behind(
  db: State,
  staff: Staff,
  topic: Topic,
  now: ClockTime,
) -> List<(Person, Coverage)> {
  claim if succeeds {
    result
      == db.serving_members()
        .map(member => (member, saved_coverage.of(db, topic, member.id, now)))
        .filter(((_, assessed)) => is_behind(assessed))
  }

  (user, talks) = (User.of_staff(staff), db.talks_on(topic.id))
  everyone = db.serving_members().map(member => {
    (copy member, coverage.assess(topic, talks, access.whole_record(db, user, member.id), now))
  })

  prove everyone
    == db.serving_members().map(member => (member, saved_coverage.of(db, topic, member.id, now)))
  everyone.filter(((_, assessed)) => assessed.standing is not :waiting | :caught_up)
}

fn remind(edit tx: Tx, topic: Topic, member: Person, assessed: Coverage) {
  address = tx.members.get(member.id)?.name else panic("everyone on the roll has an account")
  subject: Text = "Before we discuss “{topic.title}”"
  Outbox {}.add(edit tx, topic.id, Reminder {
    address,
    subject,
    text: letter(member.name, topic, assessed),
  })
}

fn check_is_due(db: State, topic: Topic, now: Moment) {
  if topic.discussion.day < irish_time.at(now).day {
    fail calls.invalid("That topic has already been discussed.")
  }

  if db.reminded.get(topic.id) is some(last) and now - last < least_gap {
    fail calls.invalid(
      "Reminders went out at {irish_time.at(last).hour_and_minute()}. Leave an hour before sending more."
    )
  }
}

fn letter(name: Str, topic: Topic, assessed: Coverage) -> Text {
  var text: Text =
    "Dear {name},\n\nThe assembly discusses “{topic.title}” on {topic.discussion.in_words()}. "
  text.add("Here is the shortest talk for each viewpoint that isn't on your record yet.\n\n")
  for index, viewpoint in topic.viewpoints {
    :missed(talk) = assessed.hearings[index] else continue
    text.add("{viewpoint.name}\n“{talk.title}”, by {talk.speaker} ({talk.minutes} min)\n")
    if talk.transcript is some(link) { text.add("{link}\n") }
    text.add("\n")
  }

  text
}

// Sends what's waiting until the server stops. account_mail logs what's wrong with the settings.
pub fn deliver() {
  (mailer, site_url) = account_mail.read_settings() catch _ { return }
  Outbox {}.run_calls(database, :one_peer, job => send_one(mailer, site_url, job))
}

// If this fails, it's called again later.
fn send_one(mailer: Mailer, site_url: Href, job: jobs.Job<Reminder>) {
  Reminder { address, subject, text } = job.value
  recipient =
    smtp.Address.parse_international(address) else fail jobs.give_up(error.other("bad address"))
  link: Href = "{site_url}/record"
  message = smtp.Mail {
    sender: smtp.Mailbox { name: "", address: mailer.sender },
    to: [smtp.Mailbox { name: "", address: recipient }],
    subject,
    text: "{text}When you've read a transcript, tick it off at {link}\n",
  }

  jobs.require_sent(mail.try_send_smtp(mailer.relay, job.idempotency_key, message))
}
