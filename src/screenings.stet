// Listing the screenings, and the secretariat's changes to them.
import calls { Edit, Seen }
import server/backend { Staff, Tx, User }
import ../share/clock { ClockTime }
import ./screening { Place, Replay, Screening }
import ./state { State }

// What the secretariat types for a screening.
pub data ScreeningDetails { topic_id: Text, starts: ClockTime, place: Place, talk_ids: List<Text> }

pub data ListedScreening { key id: Text, details: ScreeningDetails, replays: List<Replay> }

fn details_of(saved: Screening) -> ScreeningDetails {
  Screening { topic_id, starts, place, talk_ids, .. } = saved
  ScreeningDetails { topic_id, starts, place, talk_ids }
}

pub fn listing(db: State, saved: Screening) -> ListedScreening {
  ListedScreening { id: saved.id, details: details_of(saved), replays: db.replays_in(saved) }
}

export query list(_: User, db: State) -> List<ListedScreening> {
  db.screenings.all().values().sorted_by(it => it.starts).map(it => listing(db, it))
}

export mutation add(_: Staff, edit db: State, edit tx: Tx, details: ScreeningDetails) -> Text {
  id = tx.new_id()
  db.screenings.put(id, checked(db, id, details))
  id
}

export mutation update(
  _: Staff,
  edit db: State,
  id: Text,
  change: Edit<ScreeningDetails>,
) -> ScreeningDetails {
  details = change.over(details_of(db.screening(id)))
  db.screenings.put(id, checked(db, id, details))
  details
}

export mutation delete(_: Staff, edit db: State, id: Text, seen: Seen<ScreeningDetails>) {
  seen.check_unchanged(details_of(db.screening(id)))
  db.screenings.remove(id)
}

fn checked(db: State, id: Str, details: ScreeningDetails) -> Screening {
  ScreeningDetails { topic_id, starts, place, talk_ids } = details
  if talk_ids.is_empty() { fail calls.invalid("Choose at least one talk to replay.") }
  for index, talk_id in talk_ids {
    talk = db.talk(talk_id)
    if talk_ids[..index].has(talk_id) { fail calls.invalid("“{talk.title}” is listed twice.") }
    if talk.topic_id != topic_id { fail calls.invalid("“{talk.title}” is on another topic.") }
    if not talk.has_ended(starts) {
      fail calls.invalid("“{talk.title}” doesn't end until after this screening starts.")
    }
  }

  Screening { id, topic_id, starts, place, talk_ids }
}
