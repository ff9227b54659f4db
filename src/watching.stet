// A screening's register. Only the secretariat sees or marks it, since it gives away who was
// behind.
import calls
import fields
import server/backend { Now, Staff, User }
import server/private_rows { Private }
import ../share/clock { ClockTime }
import ./access
import ./coverage
import ./irish_time
import ./programme { Topic }
import ./screening { Replay }
import ./state { State }

// Both lists hold the ids of talks that the screening replays. `missed` has those whose viewpoint
// the member has missed.
pub data Viewer {
  key member_id: Text,
  name: Text,
  table_number: Int?,
  missed: List<Text>,
  watched: List<Text>,
}

pub Viewer is fields.Fields

// `begun` has the id of each talk whose replay has begun.
pub data ScreeningRegister {
  topic: Topic,
  starts: ClockTime,
  place: Text,
  replays: List<Replay>,
  begun: List<Text>,
  viewers: List<Viewer>,
}

export query register(staff: Staff, db: State, now: Now, screening_id: Text) -> ScreeningRegister {
  (listed, local_now) = (db.screening(screening_id), irish_time.at(now))
  (topic, talks) = (db.topic(listed.topic_id), db.talks_on(listed.topic_id))
  replays = db.replays_in(listed)
  viewers = access.map_records(db, staff, (member, take saved) => {
    assessed = coverage.assess(topic, talks, saved, local_now)
    needed = replays.filter(replay => assessed.has_gap_for(replay.talk))
    Viewer {
      member_id: member.id,
      name: member.name,
      table_number: member.table_number,
      missed: needed.map(replay => replay.talk.id),
      watched: listed.talk_ids.filter(talk_id => saved.watching.was_at(screening_id, talk_id)),
    }
  })

  begun = db.begun_replays(screening_id, now)
  ScreeningRegister { topic, starts: listed.starts, place: listed.place, replays, begun, viewers }
}

// Clearing is never refused, even if the replay has since moved to a time that's still to come.
export mutation mark(
  staff: Staff,
  edit db: State,
  now: Now,
  member_id: Text,
  screening_id: Text,
  talk_id: Text,
  is_watched: Bool,
) {
  claim if succeeds {
    db.saved_as_watching(member_id, screening_id, talk_id) == is_watched
  }

  // The harm: someone is credited with a replay that they weren't marked at, or loses another.
  claim every anyone: Text, shown: Text, talk: Text {
    (anyone == member_id and shown == screening_id and talk == talk_id)
      or db.saved_as_watching(anyone, shown, talk)
        == (old db).saved_as_watching(anyone, shown, talk)
  }

  user = User.of_staff(staff)
  var changed = access.watching(db, user, member_id)
  if is_watched {
    access.check_may_mark(db, user, member_id)
    if not db.screening(screening_id).talk_ids.has(talk_id) {
      fail calls.invalid("That talk is no longer in this screening.")
    }

    if not db.begun_replays(screening_id, now).has(talk_id) {
      fail calls.invalid("That replay hasn't begun yet.")
    }

    changed.replays.add((screening_id, talk_id))
  } else if not changed.replays.swap_remove((screening_id, talk_id)) {
    return
  }

  db.watching.put(member_id, Private(member_id, changed))
}

export mutation mark_all_begun(
  staff: Staff,
  edit db: State,
  now: Now,
  member_id: Text,
  screening_id: Text,
) {
  claim if succeeds {
    every anyone: Text, shown: Text, talk: Text {
      db.saved_as_watching(anyone, shown, talk)
        == ((old db).saved_as_watching(anyone, shown, talk)
          or (anyone == member_id
            and shown == screening_id
            and (old db).begun_replays(screening_id, now).has(talk)))
    }
  }

  user = User.of_staff(staff)
  access.check_may_mark(db, user, member_id)
  begun = db.begun_replays(screening_id, now)
  if begun.is_empty() {
    starts = db.screening(screening_id).starts
    fail calls.invalid("That screening doesn't begin until {starts.in_words()}.")
  }

  var changed = access.watching(db, user, member_id)
  spec earlier = changed
  for done, talk_id in begun {
    invariant every shown: Text, talk: Text {
      changed.was_at(shown, talk)
        == (earlier.was_at(shown, talk) or (shown == screening_id and begun[..done].has(talk)))
    }

    changed.replays.add((screening_id, talk_id))
  }

  db.watching.put(member_id, Private(member_id, changed))
}
