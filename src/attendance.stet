// Taking attendance. A facilitator gets the members at their table, and the secretariat gets all.
import server/backend { Now, User }
import server/private_rows { Private }
import ../share/clock { ClockTime }
import ./access
import ./coverage { Coverage }
import ./irish_time
import ./person { Person }
import ./programme { Talk, Topic }
import ./record { Mark, Presence, Record }
import ./roles { Role }
import ./saved_coverage
import ./state { State }

// How far a talk's register has got, among the members whom the user marks.
pub data Progress {
  talk: Talk,
  topic: Text,
  has_begun: Bool,
  present: Int,
  absent: Int,
  unmarked: Int,
  flagged: Int,
}

export query progress(user: User, db: State, now: Now) -> List<Progress> {
  everyone = access.attendance_to_take(db, user)
  tally(db.topics_in_order(), db.talks_in_order(), everyone, irish_time.at(now))
}

// This goes topic by topic, so that a member is assessed at most once for each.
fn tally(
  topics: [Topic],
  talks: [Talk],
  everyone: [(Person, Record)],
  now: ClockTime,
) -> List<Progress> {
  registers = topics.flat_map(topic => {
    its_talks = talks.filter(talk => talk.topic_id == topic.id)

    // Once they've all ended, none of them flags anyone.
    assessed: List<Coverage> = if its_talks.all(talk => talk.has_ended(now)) {
      []
    } else {
      everyone.map(((_, known)) => coverage.assess(topic, its_talks, known, now))
    }

    its_talks.map(talk => Progress {
      talk,
      topic: topic.title,
      has_begun: talk.starts <= now,
      present: everyone.count(((_, known)) => known.attendance.presence(talk.id) == :present),
      absent: everyone.count(((_, known)) => known.attendance.presence(talk.id) == :absent),
      unmarked: everyone.count(
        ((member, known)) => member.is_still_to_mark(talk, known.attendance)
      ),
      flagged: assessed.count(it => it.needs(talk, now)),
    })
  })

  registers.sorted_by(it => (it.talk.starts, it.talk.id[..]))
}

// "Mark the rest present" leaves out a member who joined later, and one who was placed later. Only
// the first excuses a missing mark, so the second is still to mark.
pub data Line {
  key member_id: Text,
  name: Text,
  table_number: Int?,
  presence: Presence?,
  marked_by: Text?,
  joined_later: Bool,
  placed_later: Bool,
  needs_this: Bool,
}

pub data Register { talk: Talk, topic: Text, has_begun: Bool, lines: List<Line> }

// Whether the register that this user is shown should flag the member.
spec fn is_flagged(db: State, user: User, member_id: Str, talk: Talk, now: ClockTime) -> Bool {
  known = access.known_record(db, user, member_id)
  db.topics.row(talk.topic_id) is some(topic)
    and coverage.assess(topic, db.talks_on(topic.id), known, now).needs(talk, now)
}

export query register(user: User, db: State, now: Now, talk_id: Text) -> Register {
  claim if succeeds {
    every line in result.lines {
      line.presence == db.saved_mark(line.member_id, talk_id)?.presence
    }
  }

  claim if succeeds {
    db.talks.row(talk_id) == result.talk and every line in result.lines {
      line.needs_this == is_flagged(db, user, line.member_id, result.talk, irish_time.at(now))
    }
  }

  (everyone, talk) = (access.attendance_to_take(db, user), db.talk(talk_id))
  (topic, local_now) = (db.topic(talk.topic_id), irish_time.at(now))
  talks = db.talks_on(topic.id)
  lines = everyone.map(((member, known)) => {
    saved = known.attendance.marks.get(talk_id)
    Line {
      member_id: member.id,
      name: member.name,
      table_number: member.table_number,
      presence: saved?.presence,
      marked_by: saved.map(it => db.person(it.marked_by).name),
      joined_later: member.joined_later(talk),
      placed_later: member.placed_later(talk),
      needs_this: coverage.assess(topic, talks, known, local_now).needs(talk, local_now),
    }
  })

  Register { talk, topic: topic.title, has_begun: talk.starts <= local_now, lines }
}

// The harm: a member's own record says that they've missed this side, and nobody fetches them in.
pub proof fn flags_all_who_missed(
  db: State,
  user: User,
  member_id: Str,
  talk: Talk,
  topic: Topic,
  now: ClockTime,
) {
  require db.topics.row(talk.topic_id) == topic and db.talks_on(topic.id) returns _

  claim if not talk.has_ended(now)
      and saved_coverage.of(db, topic, member_id, now).has_gap_for(talk) {
    is_flagged(db, user, member_id, talk, now)
  }

  coverage.attendance_alone_misses_nobody(
    topic,
    db.talks_on(topic.id),
    db.saved_record(member_id),
    talk,
    now,
  )
}

// This also corrects a mark, or clears it if `presence` is none.
export mutation mark(
  user: User,
  edit db: State,
  now: Now,
  member_id: Text,
  talk_id: Text,
  presence: Presence?,
) {
  claim succeeds == (access.is_marker(old db, user, member_id) and (old db).has_begun(talk_id, now))
  claim if succeeds {
    db.saved_mark(member_id, talk_id)
      == presence.map(given => Mark { presence: given, marked_by: user.id })
  }

  // The harm: correcting one mark costs someone another.
  claim every anyone: Text, talk: Text {
    (anyone == member_id and talk == talk_id)
      or db.saved_mark(anyone, talk) == (old db).saved_mark(anyone, talk)
  }

  access.check_may_mark(db, user, member_id)
  db.talk(talk_id).check_has_begun(irish_time.at(now))
  save(edit db, user, member_id, talk_id, presence)
}

// The claims' own wording of `Person.joined_later` and `Person.placed_later`.
spec fn joined_or_placed_later(db: State, member_id: Str, talk_id: Str) -> Bool {
  db.people.row(member_id) is some(member)
    and db.talks.row(talk_id) is some(talk)
    and ((member.joined_on is some(day) and talk.starts.day < day)
      or (member.placed_at is some(placed) and talk.has_ended(placed)))
}

spec fn only_fills_blanks(
  before: State,
  after: State,
  user: User,
  talk_id: Str,
  member_ids: [Text],
) -> Bool {
  every anyone: Text, talk: Text {
    (earlier, later) = (before.saved_mark(anyone, talk), after.saved_mark(anyone, talk))
    later == earlier
      or (member_ids.has(anyone)
        and talk == talk_id
        and earlier is none
        and not joined_or_placed_later(before, anyone, talk)
        and later == Mark { presence: :present, marked_by: user.id })
  }
}

// This leaves any mark that's there, since someone else may have made it after the page was drawn.
// For the same reason, it goes by the roll as it's saved now.
export mutation mark_rest_present(
  user: User,
  edit db: State,
  now: Now,
  talk_id: Text,
  member_ids: List<Text>,
) {
  claim succeeds
    == (user.role >= Role.facilitator.rank()
      and (old db).has_begun(talk_id, now)
      and every id in member_ids { access.is_marker(old db, user, id) })
  claim if succeeds {
    every id in member_ids {
      db.saved_mark(id, talk_id) is not none or joined_or_placed_later(old db, id, talk_id)
    }
  }

  claim only_fills_blanks(old db, db, user, talk_id, member_ids)

  // The harm: someone is credited with a talk that was given before they came to the table.
  claim every anyone: Text, heard: Text {
    if joined_or_placed_later(old db, anyone, heard) {
      db.saved_mark(anyone, heard) == (old db).saved_mark(anyone, heard)
    }
  }

  access.check_takes_attendance(user)
  talk = db.talk(talk_id)
  talk.check_has_begun(irish_time.at(now))
  for done, member_id in member_ids {
    invariant identical(db.people, old db.people)
    invariant only_fills_blanks(old db, db, user, talk_id, member_ids)
    invariant every id in member_ids[..done] {
      access.is_marker(old db, user, id)
        and (db.saved_mark(id, talk_id) is not none or joined_or_placed_later(old db, id, talk_id))
    }

    access.check_may_mark(db, user, member_id)
    member = db.person(member_id)
    if member.joined_later(talk) or member.placed_later(talk) { continue }
    if access.attendance(db, user, member_id).presence(talk_id) is none {
      save(edit db, user, member_id, talk_id, :present)
    }
  }
}

fn save(edit db: State, user: User, member_id: Str, talk_id: Str, presence: Presence?) {
  claim if succeeds {
    db.saved_mark(member_id, talk_id)
      == presence.map(given => Mark { presence: given, marked_by: user.id })
  }

  claim every anyone: Text, talk: Text {
    (succeeds and anyone == member_id and talk == talk_id)
      or db.saved_mark(anyone, talk) == (old db).saved_mark(anyone, talk)
  }

  var changed = access.attendance(db, user, member_id)
  if presence is some(given) {
    changed.marks[talk_id] = Mark { presence: given, marked_by: user.id }
  } else {
    _ = changed.marks.swap_remove(talk_id)
  }

  db.attendance.put(member_id, Private(member_id, changed))
}
