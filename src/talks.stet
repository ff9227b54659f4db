// Listing the talks, and the secretariat's changes to them.
import calls { Edit, Seen }
import server/backend { Staff, Tx, User }
import ../share/clock { ClockTime }
import ./programme { Minutes, Speaker, Talk, Title, WebAddress }
import ./state { State }

// What the secretariat types for a talk.
pub data TalkDetails {
  topic_id: Text,
  viewpoint_id: Int,
  title: Title,
  speaker: Speaker,
  starts: ClockTime,
  minutes: Minutes,
  transcript: WebAddress? = none,
}

fn details_of(talk: Talk) -> TalkDetails {
  Talk { topic_id, viewpoint_id, title, speaker, starts, minutes, transcript, .. } = talk
  TalkDetails { topic_id, viewpoint_id, title, speaker, starts, minutes, transcript }
}

export query list(_: User, db: State) -> List<Talk> { db.talks_in_order() }

export mutation add(_: Staff, edit db: State, edit tx: Tx, details: TalkDetails) -> Text {
  id = tx.new_id()
  save(edit db, id, details)
  id
}

export mutation update(
  _: Staff,
  edit db: State,
  id: Text,
  change: Edit<TalkDetails>,
) -> TalkDetails {
  details = change.over(details_of(db.talk(id)))
  save(edit db, id, details)
  details
}

export mutation delete(_: Staff, edit db: State, id: Text, seen: Seen<TalkDetails>) {
  seen.check_unchanged(details_of(db.talk(id)))
  db.talks.remove(id)
}

fn save(edit db: State, id: Str, details: TalkDetails) {
  TalkDetails { topic_id, viewpoint_id, title, speaker, starts, minutes, transcript } = details
  if not db.topic(topic_id).lists(viewpoint_id) {
    fail calls.invalid("That viewpoint is no longer listed for the topic. Choose another.")
  }

  db.talks.put(id, Talk { id, topic_id, viewpoint_id, title, speaker, starts, minutes, transcript })
}
