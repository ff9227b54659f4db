// Emails each member who is behind on a topic their own list of what to read. Until they've
// accepted their invitation, the address may be a stranger's, so nothing is sent to it.
import calls
import json { Json }
import logging
import smtp
import server/backend { After, Staff, Tx }
import server/jobs
import server/mail
import server/members
import server/rules
import ../share/clock { ClockTime }
import ./access
import ./account_mail
import ./catching_up { TopicRecord }
import ./coverage { Coverage }
import ./irish_time
import ./mail_settings { Mailer }
import ./person { Person }
import ./programme { Talk, Topic }
import ./saved_coverage
import ./state { State, database }

// This stops two of the secretariat from both sending the same reminders.
const least_gap = 1h

// A reminder can wait for days if the relay is down, so its mail is drawn up at each try. One that
// an earlier release queued has no ids, and isn't sent.
data Reminder { topic_id: Text = "", member_id: Text = "" }

Reminder is Json {
  is_saved = true
  removed = ["address", "subject", "text"]
}

data Outbox {}

Outbox is jobs.Queue {
  name = "reminders"
  Value = Reminder
}

// Where someone's reminders go, if they can be emailed.
fn address_of(account: members.Member?) -> Text? {
  claim result == if account is some(found) and not found.invited { some(found.name) } else { none }

  found = try account
  if found.invited { none } else { found.name }
}

// The ids of those who can't be emailed. A query that's given the saved data can't see accounts, so
// this isn't part of `board.discussion`.
export query unreachable(_: Staff) -> List<Text> {
  database.members().list().items.filter(it => address_of(it) is none).map(it => it.id)
}

// Returns how many members will be emailed.
export mutation send(_: Staff, topic_id: Text) -> After<Mailing, Int> {
  _ = account_mail.check_can_send()
  After(Mailing { topic_id })
}

data Mailing { topic_id: Text }

Mailing is backend.Change {
  fn save(self, staff: Staff, edit db: State, edit tx: Tx) -> Int {
    claim before queue(_, topic_id, member) {
      topic_id == @topic_id
        and (old db).serving_members().has(member)
        and has_accepted(old tx, member.id)
        and is_behind(
          saved_coverage.of(old db, (old db).topic(@topic_id), member.id, irish_time.at(old tx.now))
        )
    }

    claim if succeeds {
      every member in (old db).serving_members() {
        if has_accepted(old tx, member.id)
            and is_behind(
              saved_coverage.of(
                old db,
                (old db).topic(@topic_id),
                member.id,
                irish_time.at(old tx.now),
              )
            ) {
          queue(member: member) called
        }
      }
    }

    claim if succeeds { result == queue.calls.size }

    topic = db.topic(@topic_id)
    check_is_due(db, topic, tx.now)
    behind = members_behind(db, staff, topic, irish_time.at(tx.now))
    if behind.is_empty() { fail calls.invalid("Nobody needs a reminder now.") }
    reachable = behind.filter(member => address_of(tx.members.get(member.id)) is not none)
    if reachable.is_empty() {
      fail calls.invalid(
        "Nobody who is behind has accepted their invitation, so none of them can be emailed."
      )
    }

    // Nobody needs two, if last time's is still waiting.
    Outbox {}.remove_for(edit tx, @topic_id)
    for done, member in reachable {
      invariant every earlier in reachable[..done] { queue(member: earlier) called }

      queue(edit tx, @topic_id, member)
    }

    db.reminded.put(@topic_id, tx.now)
    _ = db.refused.remove_range(:under(@topic_id))
    reachable.size
  }
}

spec fn has_accepted(tx: Tx, member_id: Str) -> Bool {
  tx.members.get(member_id) is some(account) and not account.invited
}

// The claims' own wording of `Standing.is_behind`, so that a slip in that one is noticed.
spec fn is_behind(assessed: Coverage) -> Bool {
  assessed.standing is :one_side | :no_side | :some_sides
}

fn members_behind(db: State, staff: Staff, topic: Topic, now: ClockTime) -> List<Person> {
  claim if succeeds {
    result == db.serving_members()
      .filter(member => is_behind(saved_coverage.of(db, topic, member.id, now)))
  }

  talks = db.talks_on(topic.id)
  access.members_records(db, staff)
    .filter(((_, saved)) => coverage.assess(topic, talks, saved, now).standing.is_behind())
    .map(((member, _)) => member)
}

fn queue(edit tx: Tx, topic_id: Str, member: Person) {
  Outbox {}.add(edit tx, topic_id, Reminder { topic_id, member_id: member.id })
}

fn check_is_due(db: State, topic: Topic, now: Moment) {
  if topic.discussion.day < irish_time.at(now).day {
    fail calls.invalid("That topic has already been discussed.")
  }

  if db.reminded.get(topic.id) is some(last) and now - last < least_gap {
    fail calls.invalid(
      "Reminders went out at {irish_time.at(last).hour_and_minute()}. Leave an hour before sending more."
    )
  }
}

data Letter { member: Person, record: TopicRecord }

// Returns none if the member no longer needs reminding.
fn draw_up(db: State, reminder: Reminder, now: ClockTime) -> Letter? {
  claim (result is not none)
    == (db.people.row(reminder.member_id) is some(member)
      and member.role is :member
      and not member.has_left
      and db.topics.row(reminder.topic_id) is some(topic)
      and now.day <= topic.discussion.day
      and is_behind(saved_coverage.of(db, topic, reminder.member_id, now)))
  claim if result is some(letter) {
    db.people.row(reminder.member_id) == letter.member
      and db.topics.row(reminder.topic_id) == letter.record.topic
      and catching_up.is_true_of(letter.record, db, reminder.member_id, now)
  }

  (member, topic) = (try db.people.get(reminder.member_id), try db.topics.get(reminder.topic_id))
  if not member.is_serving() or topic.discussion.day < now.day { return none }
  (talks, replays) = (db.talks_on(topic.id), db.replays_on(topic.id))
  saved = access.record_to_mail(db, reminder.member_id)
  record = catching_up.topic_record(topic, talks, replays, member, saved, now)
  if record.standing.is_behind() { Letter { member, record } } else { none }
}

fn talk_lines(talk: Talk) -> Text {
  about: Text = "“{talk.title}”, by {talk.speaker} ({talk.minutes} min)\n"
  if talk.transcript is some(link) { "{about}{link}\n" } else { about }
}

fn Letter.text(self, record_link: Href) -> Text {
  topic = @record.topic
  var text: Text = "Dear {@member.name},\n\nThe assembly discusses “{topic.title}” on {topic.discussion.in_words()}. "
  text.add("Here is the shortest talk for each viewpoint that isn't on your record yet.\n\n")
  for side in @record.viewpoints {
    :missed(talk) = side.hearing else continue
    text.add("{side.viewpoint.name}\n{talk_lines(talk)}")
    if side.linked_alternative is some(linked) { text.add("Or read {talk_lines(linked)}") }
    if side.next_replay is some(replay) {
      text.add(
        "Or watch “{replay.talk.title}” at a screening: {replay.starts.in_words()}, {replay.place}\n"
      )
    }

    text.add("\n")
  }

  text.add("When you've read a transcript, tick it off at {record_link}\n")
  text
}

// Sends what's waiting until the server stops. account_mail logs what's wrong with the settings.
pub fn deliver() {
  (mailer, site_url) = account_mail.read_settings() catch _ { return }

  // An earlier release may have given up on some that are still needed.
  if database.jobs().count_given_up(Outbox {}) > 0 {
    database.change(rules.no_caller(), (_, tx) => Outbox {}.retry_all_now(edit tx))
  }

  // The queue needs no time limit, since `draw_up` drops a reminder once its discussion has passed.
  Outbox {}.run(
    database,
    :one_peer,
    job => send_one(mailer, site_url, job),
    save_outcome,
    options: jobs.Options { give_up: :not_ever },
  )
}

// The ways in which a reminder can stop waiting.
type Outcome = sent | refused | not_needed

fn save_outcome(edit db: State, edit tx: Tx, reminder: Reminder, outcome: Outcome) {
  if outcome is :refused {
    db.refused.put((reminder.topic_id, reminder.member_id), tx.now)
  }
}

// If this fails, it's called again later.
fn send_one(mailer: Mailer, site_url: Href, job: jobs.Job<Reminder>) -> Outcome {
  // The harm: a stranger at a mistyped address reads a member's name, and what they've missed.
  claim before mail.try_send_smtp(_, key, _, _, _) {
    key == job.idempotency_key
      and last members.Members.get(_, id) returned some(account)
      and id == job.value.member_id
      and not account.invited
  }

  // The harm: a reminder stops waiting, though it's needed and the relay hasn't taken it.
  claim if succeeds and result is :sent { mail.try_send_smtp returned :done(_) }
  claim if succeeds and result is :not_needed { draw_up returned none or address_of returned none }

  now = irish_time.at(Clock.now())
  letter = draw_up(database.state(), job.value, now) else return :not_needed

  // An earlier release may have queued this for someone who hasn't accepted.
  address = address_of(database.members().get(job.value.member_id)) else return :not_needed
  recipient = smtp.Address.parse_international(address) else return :refused
  message = smtp.Mail {
    sender: smtp.Mailbox { name: "", address: mailer.sender },
    to: [smtp.Mailbox { name: "", address: recipient }],
    subject: "Before we discuss “{letter.record.topic.title}”",
    text: letter.text("{site_url}/record"),
  }

  // The text may differ between tries, but if one has arrived, a mailbox is right to hide the next.
  verdict = mail.try_send_smtp(mailer.relay, job.idempotency_key, message)
  if verdict is :give_up(reason, _) {
    logging.warn("a reminder won't be sent: {reason}")
    return :refused
  }

  jobs.require_sent(verdict)
  :sent
}
