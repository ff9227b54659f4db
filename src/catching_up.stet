// A member's record as they see it, and ticking off what they've read.
import time
import server/backend { Now, Staff, User }
import server/private_rows { Private }
import ../share/clock { ClockTime }
import ./access
import ./coverage { Hearing, Standing }
import ./irish_time
import ./person { Person }
import ./programme { Talk, Topic, Viewpoint }
import ./record { Attendance, Presence, Reading, Record }
import ./roles { Role }
import ./saved_coverage
import ./screening { Replay }
import ./state { State }

// `watched_at` has the start of each of its replays that they watched, in order.
pub data TalkRecord {
  talk: Talk,
  has_begun: Bool,
  has_ended: Bool,
  presence: Presence?,
  joined_later: Bool,
  watched_at: List<ClockTime>,
  is_read: Bool,
}

// For a gap, the record and the reminder both offer what's here: the shortest talk, which is in
// `hearing`, one with a link if that has none, and the next replay.
pub data ViewpointRecord {
  viewpoint: Viewpoint,
  hearing: Hearing,
  linked_alternative: Talk?,
  next_replay: Replay?,
  talks: List<TalkRecord>,
}

// `days_to_go` is 0 on the day of the discussion, and negative after it.
pub data TopicRecord {
  topic: Topic,
  days_to_go: Int,
  standing: Standing,
  viewpoints: List<ViewpointRecord>,
}

pub data MemberRecord { name: Text, table_number: Int?, topics: List<TopicRecord> }

// Whether it says where that member really stands on its topic.
pub spec fn is_true_of(shown: TopicRecord, db: State, member_id: Str, now: ClockTime) -> Bool {
  expected = saved_coverage.of(db, shown.topic, member_id, now)
  shown.standing == expected.standing
    and shown.viewpoints.map(side => side.viewpoint) == shown.topic.viewpoints
    and shown.viewpoints.map(side => side.hearing) == expected.hearings
}

// Whether it has every topic, and is true of each.
spec fn is_record_of(shown: MemberRecord, db: State, member_id: Str, now: ClockTime) -> Bool {
  shown.topics.map(it => it.topic) == db.topics_in_order()
    and every it in shown.topics { is_true_of(it, db, member_id, now) }
}

export query mine(user: User, db: State, now: Now) -> MemberRecord {
  claim succeeds == (user.role < Role.facilitator.rank() and db.people.has(user.id))
  claim if succeeds { is_record_of(result, db, user.id, irish_time.at(now)) }

  access.check_is_member(user)
  member_record(db, user, user.id, irish_time.at(now))
}

export query of_member(staff: Staff, db: State, now: Now, id: Text) -> MemberRecord {
  claim if succeeds { is_record_of(result, db, id, irish_time.at(now)) }

  member_record(db, User.of_staff(staff), id, irish_time.at(now))
}

fn member_record(db: State, user: User, member_id: Str, now: ClockTime) -> MemberRecord {
  (member, saved) = (db.person(member_id), access.whole_record(db, user, member_id))
  topics = db.topics_in_order().map(
    topic => topic_record(topic, db.talks_on(topic.id), db.replays_on(topic.id), member, saved, now)
  )
  MemberRecord { name: member.name, table_number: member.table_number, topics }
}

pub fn topic_record(
  topic: Topic,
  talks: [Talk],
  replays: [Replay],
  member: Person,
  saved: Record,
  now: ClockTime,
) -> TopicRecord {
  claim result.topic == topic
    and result.standing == coverage.assess(topic, talks, saved, now).standing
  claim result.viewpoints.map(side => side.viewpoint) == topic.viewpoints
  claim result.viewpoints.map(side => side.hearing)
    == coverage.assess(topic, talks, saved, now).hearings

  assessed = coverage.assess(topic, talks, saved, now)
  var viewpoints = List<ViewpointRecord>()
  for index, viewpoint in topic.viewpoints {
    its_talks =
      talks.filter(talk => talk.viewpoint_id == viewpoint.id).sorted_by(talk => talk.starts)
    viewpoints.push(ViewpointRecord {
      viewpoint,
      hearing: assessed.hearings[index],
      linked_alternative: assessed.hearings[index].linked_alternative(talks, now),
      next_replay: assessed.hearings[index].next_replay(replays, now),
      talks: its_talks.map(talk => talk_record(talk, replays, member, saved, now)),
    })
  }

  days_to_go = time.days_between(now.day, topic.discussion.day)
  TopicRecord { topic, days_to_go, standing: assessed.standing, viewpoints }
}

fn talk_record(
  talk: Talk,
  replays: [Replay],
  member: Person,
  saved: Record,
  now: ClockTime,
) -> TalkRecord {
  watched =
    replays.filter(it => it.talk.id == talk.id and saved.watching.was_at(it.screening_id, talk.id))
  TalkRecord {
    talk,
    has_begun: talk.starts <= now,
    has_ended: talk.has_ended(now),
    presence: saved.attendance.presence(talk.id),
    joined_later: member.joined_later(talk),
    watched_at: watched.map(replay => replay.starts).sorted(),
    is_read: saved.reading.talk_ids.has(talk.id),
  }
}

export mutation set_read(user: User, edit db: State, now: Now, talk_id: Text, is_read: Bool) {
  claim succeeds
    == (user.role < Role.facilitator.rank() and (not is_read or (old db).has_ended(talk_id, now)))

  // It saves that tick, and leaves every other.
  claim if succeeds {
    every id: Text {
      db.saved_record(user.id).reading.talk_ids.has(id)
        == if id == talk_id {
          is_read
        } else {
          (old db).saved_record(user.id).reading.talk_ids.has(id)
        }
    }
  }

  access.check_is_member(user)
  var reading = access.reading(db, user, user.id)
  if is_read {
    db.talk(talk_id).check_has_ended(irish_time.at(now))
    reading.talk_ids.add(talk_id)
  } else {
    reading.talk_ids.swap_remove(talk_id)
  }

  db.reading.put(user.id, Private(user.id, reading))
}
