// What a reminder says. It's worded from the member's own record of the topic.
import ../share/clock { ClockTime }
import ./access
import ./catching_up { TopicRecord }
import ./person { Person }
import ./programme { Talk }
import ./reminders
import ./saved_coverage
import ./state { State }

pub data Letter { member: Person, record: TopicRecord }

// Returns none if the member no longer needs reminding.
pub fn draw_up(db: State, topic_id: Str, member_id: Str, now: ClockTime) -> Letter? {
  claim (result is not none)
    == (db.people.row(member_id) is some(member)
      and member.role is :member
      and not member.has_left
      and db.topics.row(topic_id) is some(topic)
      and now.day <= topic.discussion.day
      and reminders.is_behind(saved_coverage.of(db, topic, member_id, now)))
  claim if result is some(letter) {
    db.people.row(member_id) == letter.member
      and db.topics.row(topic_id) == letter.record.topic
      and catching_up.is_true_of(letter.record, db, member_id, now)
  }

  (member, topic) = (try db.people.get(member_id), try db.topics.get(topic_id))
  if not member.is_serving() or topic.discussion.day < now.day { return none }
  (talks, replays) = (db.talks_on(topic.id), db.replays_on(topic.id))
  saved = access.record_to_mail(db, member_id)
  record = catching_up.topic_record(topic, talks, replays, member, saved, now)
  if record.standing.is_behind() { Letter { member, record } } else { none }
}

fn talk_lines(talk: Talk) -> Text {
  about: Text = "“{talk.title}”, by {talk.speaker} ({talk.minutes} min)\n"
  if talk.transcript is some(link) { "{about}{link}\n" } else { about }
}

pub fn Letter.subject(self) -> Text { "Before we discuss “{@record.topic.title}”" }

pub fn Letter.text(self, record_link: Href) -> Text {
  topic = @record.topic
  var text: Text = "Dear {@member.name},\n\nThe assembly discusses “{topic.title}” on {topic.discussion.in_words()}. "
  text.add("Here is the shortest talk for each viewpoint that isn't on your record yet.\n\n")
  for side in @record.viewpoints {
    :missed(talk) = side.hearing else continue
    text.add("{side.viewpoint.name}\n{talk_lines(talk)}")
    if side.linked_alternative is some(linked) { text.add("Or read {talk_lines(linked)}") }
    if side.next_replay is some(replay) {
      text.add(
        "Or watch “{replay.talk.title}” at a screening: {replay.starts.in_words()}, {replay.place}\n"
      )
    }

    text.add("\n")
  }

  text.add("When you've read a transcript, tick it off at {record_link}\n")
  text
}
