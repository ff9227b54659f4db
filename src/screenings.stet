// Listing the screenings, and the secretariat's changes to them.
import calls { Edit, Seen }
import server/backend { Now, Staff, Tx, User }
import ../share/clock { ClockTime }
import ./access
import ./irish_time
import ./screening { Place, Replay, Screening }
import ./state { State }

// What the secretariat types for a screening.
pub data ScreeningDetails { topic_id: Text, starts: ClockTime, place: Place, talk_ids: List<Text> }

pub data ListedScreening { key id: Text, details: ScreeningDetails, replays: List<Replay> }

fn details_of(saved: Screening) -> ScreeningDetails {
  Screening { topic_id, starts, place, talk_ids, .. } = saved
  ScreeningDetails { topic_id, starts, place, talk_ids }
}

pub fn listing(db: State, saved: Screening) -> ListedScreening {
  ListedScreening { id: saved.id, details: details_of(saved), replays: db.replays_in(saved) }
}

export query list(_: User, db: State) -> List<ListedScreening> {
  db.screenings.all().values().sorted_by(it => it.starts).map(it => listing(db, it))
}

export mutation add(_: Staff, edit db: State, edit tx: Tx, details: ScreeningDetails) -> Text {
  id = tx.new_id()
  db.screenings.put(id, checked(db, id, details))
  id
}

export mutation update(
  staff: Staff,
  edit db: State,
  now: Now,
  id: Text,
  change: Edit<ScreeningDetails>,
) -> ScreeningDetails {
  saved = db.screening(id)
  details = change.over(details_of(saved))
  changed = checked(db, id, details)
  (replays, local_now) = (db.replays_in(changed), irish_time.at(now))
  for replay in db.replays_in(saved) {
    if not changed.talk_ids.has(replay.talk.id) {
      check_unwatched(db, staff, replay, "it can't be taken out")
    } else if replay.is_put_off_in(replays, local_now) {
      check_unwatched(db, staff, replay, "it can't be moved to a time that's still to come")
    }
  }

  db.screenings.put(id, changed)
  details
}

export mutation delete(staff: Staff, edit db: State, id: Text, seen: Seen<ScreeningDetails>) {
  saved = db.screening(id)
  seen.check_unchanged(details_of(saved))
  for replay in db.replays_in(saved) {
    check_unwatched(db, staff, replay, "this screening can't be deleted")
  }

  db.screenings.remove(id)
}

// This asks about everyone on the roll, since someone who has left keeps their marks.
fn check_unwatched(db: State, staff: Staff, replay: Replay, refusal: Str) {
  for person_id in db.people.all().keys() {
    watched = access.watching(db, User.of_staff(staff), person_id)
    if watched.was_at(replay.screening_id, replay.talk.id) {
      fail calls.invalid(
        "{db.person(person_id).name} is marked at the replay of “{replay.talk.title}”, so {refusal}."
      )
    }
  }
}

fn checked(db: State, id: Str, details: ScreeningDetails) -> Screening {
  ScreeningDetails { topic_id, starts, place, talk_ids } = details
  if talk_ids.is_empty() { fail calls.invalid("Choose at least one talk to replay.") }
  for index, talk_id in talk_ids {
    talk = db.talk(talk_id)
    if talk_ids[..index].has(talk_id) { fail calls.invalid("“{talk.title}” is listed twice.") }
    if talk.topic_id != topic_id { fail calls.invalid("“{talk.title}” is on another topic.") }
    if not talk.has_ended(starts) {
      fail calls.invalid("“{talk.title}” doesn't end until after this screening starts.")
    }
  }

  Screening { id, topic_id, starts, place, talk_ids }
}
