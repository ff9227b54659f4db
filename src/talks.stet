// Listing the talks, and the secretariat's changes to them.
import calls { CallError, Edit, Seen }
import server/backend { Now, Staff, Tx, User }
import server/private_rows { Private }
import ./access
import ./irish_time
import ./programme { Talk, TalkDetails }
import ./screening { Screening }
import ./state { State }

export query list(_: User, db: State) -> List<Talk> { db.talks_in_order() }

export mutation add(_: Staff, edit db: State, edit tx: Tx, details: TalkDetails) -> Text {
  id = tx.new_id()
  save(edit db, details.with_id(id))
  id
}

export mutation update(
  staff: Staff,
  edit db: State,
  now: Now,
  id: Text,
  change: Edit<TalkDetails>,
) -> TalkDetails {
  details = change.over(db.talk(id).details())
  talk = details.with_id(id)
  if db.screenings_with(id).first_where(it => not it.may_replay(talk)) is some(clash) {
    if clash.topic_id != talk.topic_id {
      fail in_screening(clash, "it can't be moved to another topic")
    }

    fail in_screening(clash, "it has to end by then")
  }

  if irish_time.at(now) < details.starts {
    clear_register(edit db, staff, id, "it can't be moved to a time that's still to come")
  }

  save(edit db, talk)
  details
}

export mutation delete(staff: Staff, edit db: State, id: Text, seen: Seen<TalkDetails>) {
  seen.check_unchanged(db.talk(id).details())
  if db.screenings_with(id).first() is some(clash) {
    fail in_screening(clash, "it can't be deleted")
  }

  clear_register(edit db, staff, id, "it can't be deleted")
  db.talks.remove(id)
}

fn in_screening(clash: Screening, refusal: Str) -> CallError {
  calls.invalid("This talk is in {clash.in_words()}, so {refusal}.")
}

spec fn only_clears_absences(before: State, after: State, talk_id: Str) -> Bool {
  every anyone: Text, talk: Text {
    (earlier, later) = (before.saved_mark(anyone, talk), after.saved_mark(anyone, talk))
    later == earlier or (talk == talk_id and earlier?.presence == :absent and later is none)
  }
}

// Whether each row of attendance is as it was, or is saved under its owner.
spec fn keeps_every_row(before: State, after: State) -> Bool {
  every id: Text {
    identical(after.attendance.row(id), before.attendance.row(id))
      or after.attendance.row(id)?.owner == id
  }
}

// Nobody was absent from a talk that didn't take place, so those marks go. If anyone has attended
// or read it, then it did take place, and this refuses.
fn clear_register(edit db: State, staff: Staff, talk_id: Str, refusal: Str) {
  claim only_clears_absences(old db, db, talk_id)
  claim keeps_every_row(old db, db)

  for person_id in db.people.all().keys() {
    invariant only_clears_absences(old db, db, talk_id)
    invariant keeps_every_row(old db, db)

    var saved = access.whole_record(db, User.of_staff(staff), person_id)
    if saved.has_heard(talk_id) {
      fail calls.invalid(
        "{db.person(person_id).name} has attended or read this talk, so {refusal}."
      )
    }

    if saved.attendance.marks.swap_remove(talk_id) is not none {
      db.attendance.put(person_id, Private(person_id, saved.attendance))
    }
  }
}

fn save(edit db: State, talk: Talk) {
  if not db.topic(talk.topic_id).lists(talk.viewpoint_id) {
    fail calls.invalid("That viewpoint is no longer listed for the topic. Choose another.")
  }

  // The page shows only a link that passes this. It isn't in WebAddress's `where`, since talks that
  // were saved earlier have to load.
  if talk.transcript is some(link) and safe_href(link) is none {
    fail calls.invalid(
      "That link can't be shown. Check it, and leave out any name and password.",
      field: "transcript",
    )
  }

  db.talks.put(talk.id, talk)
}
