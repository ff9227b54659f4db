// The rules that every change has to pass, under the headings that NOTES.md gives their promises.
// A rule with a `proved require` is also proved of every mutation. Those about how rows agree with
// one another are in `State.invariants`.
part of state

// What a change has left as it was.
data Unchanged {
  roll: Bool,
  programme: Bool,
  screenings: Bool,
  attendance: Bool,
  reading: Bool,
  watching: Bool,
}

fn Unchanged.between(before: State, after: State) -> Unchanged {
  // A new table won't compile until it's listed here, so that its rules aren't forgotten.
  State {
    people,
    topics,
    talks,
    screenings,
    attendance,
    reading,
    watching,
    reminded: _,
    refused: _,
  } = after

  are_same_screenings = is_unchanged(before.screenings, screenings)
  Unchanged {
    roll: is_unchanged(before.people, people),
    programme: is_unchanged(before.topics, topics)
      and is_unchanged(before.talks, talks)
      and are_same_screenings,
    screenings: are_same_screenings,
    attendance: is_unchanged(before.attendance, attendance),
    reading: is_unchanged(before.reading, reading),
    watching: is_unchanged(before.watching, watching),
  }
}

// No row can pass this test, so it's true only if none was added, edited or removed.
fn is_unchanged<V: Copy + Owned + Equal, By: store.Indexes<Text, V>>(
  before: store.Table<Text, V, store.InMemory, By>,
  after: store.Table<Text, V, store.InMemory, By>,
) -> Bool {
  after.all_changes(before, (_, _, _) => false)
}

fn is_by_secretariat(tx: Tx) -> Bool { tx.role >= Role.secretariat.rank() }

fn programme_rules(before: State, after: State, unchanged: Unchanged, edit tx: Tx) {
  may_change = is_by_secretariat(tx) or unchanged.programme
  kept_programme = tx.keeps_rule("only the secretariat changes the programme", may_change)
  proved require kept_programme

  heard_talks_stay = after.talks.all_changes(before.talks, (talk_id, _, _) => {
    after.has_begun(talk_id, tx.now) or not before.has_anyone_heard(talk_id)
  })

  tx.guard_rule("a talk that was heard isn't deleted or put off", heard_talks_stay)
}

fn attendance_rules(before: State, after: State, unchanged: Unchanged, edit tx: Tx) {
  is_facilitator = tx.role >= Role.facilitator.rank()
  may_mark = after.attendance.all_changes(before.attendance, (member_id, _, _) => {
    is_their_facilitator =
      is_facilitator and member_id != tx.user_id and before.share_a_table(tx.user_id, member_id)
    is_by_secretariat(tx) or is_their_facilitator
  })

  kept_marks = tx.keeps_rule("only their facilitator or the secretariat marks a member", may_mark)
  proved require kept_marks

  marks_are_fair = after.attendance.all_changes(
    before.attendance,
    (member_id, old_row, new_row) => {
      earlier = marks_in(old_row)
      marks_in(new_row).all((talk_id, mark) => {
        earlier.get(talk_id) == mark
          or (after.has_begun(talk_id, tx.now)
            and mark.marked_by == tx.user_id
            and member_id != tx.user_id)
      })
    },
  )

  kept_fair_marks = tx.keeps_rule(
    "a mark is for a talk that has begun, and is signed by someone else",
    marks_are_fair,
  )
  proved require kept_fair_marks

  rows_stay = after.attendance.all_changes(before.attendance, (member_id, _, new_row) => {
    new_row is not none or not after.people.has(member_id)
  })

  kept_rows = tx.keeps_rule("attendance is kept for everyone on the roll", rows_stay)
  proved require kept_rows

  marks_stay = (unchanged.roll and unchanged.programme)
    or after.attendance.all_changes(before.attendance, (member_id, old_row, new_row) => {
      not after.people.has(member_id) or after.keeps_marks(old_row, new_row, tx.now)
    })

  kept_history = tx.keeps_rule("a change to the roll or the programme loses no marks", marks_stay)
  proved require kept_history

  // "Mark the rest present" goes by this time, so it's neither missed nor set for anything else.
  places_are_timed = after.people.all_changes(before.people, (_, old_row, new_row) => {
    (some(was), some(person)) = (old_row, new_row) else return true
    is_in_place = was.is_serving() and was.table_number == person.table_number
    not person.is_serving()
      or person.placed_at == if is_in_place { was.placed_at } else { some(irish_time.at(tx.now)) }
  })

  kept_places = tx.keeps_rule("the roll says when each member took their place", places_are_timed)
  proved require kept_places
}

fn reading_rules(before: State, after: State, edit tx: Tx) {
  // This is why a correction to attendance can never erase a member's reading.
  is_own_reading =
    after.reading.all_changes(before.reading, (member_id, _, _) => member_id == tx.user_id)
  kept_reading = tx.keeps_rule("only a member changes their own reading", is_own_reading)
  proved require kept_reading

  ticks_are_fair = after.reading.all_changes(before.reading, (_, old_row, new_row) => {
    earlier = ticks_in(old_row)
    ticks_in(new_row).all(talk_id => earlier.has(talk_id) or after.has_ended(talk_id, tx.now))
  })

  kept_fair_ticks = tx.keeps_rule("a new tick is for a talk that has ended", ticks_are_fair)
  proved require kept_fair_ticks
}

fn screening_rules(before: State, after: State, unchanged: Unchanged, edit tx: Tx) {
  may_mark = is_by_secretariat(tx) or unchanged.watching
  kept_watching = tx.keeps_rule("only the secretariat marks a replay", may_mark)
  proved require kept_watching

  replays_are_fair = after.watching.all_changes(before.watching, (_, old_row, new_row) => {
    earlier = watched_in(old_row)
    watched_in(new_row).all(replay => {
      earlier.has(replay) or after.begun_replays(replay.0, tx.now).has(replay.1)
    })
  })

  kept_fair_replays = tx.keeps_rule("a replay is marked only once it has begun", replays_are_fair)
  proved require kept_fair_replays

  is_same_marks_and_ticks = unchanged.attendance and unchanged.reading
  kept_apart = tx.keeps_rule(
    "a change to a screening touches no attendance or reading",
    is_same_marks_and_ticks or unchanged.screenings,
  )
  proved require kept_apart

  // So marking a replay changes no other mark or tick, and no other change erases a replay.
  replays_stay = (unchanged.roll and unchanged.programme and is_same_marks_and_ticks)
    or after.watching.all_changes(
      before.watching,
      (member_id, _, _) => not after.people.has(member_id),
    )
  kept_replays = tx.keeps_rule("marks at replays change only by themselves", replays_stay)
  proved require kept_replays

  watched_replays_stay = after.screenings.all_changes(before.screenings, (_, old_row, new_row) => {
    was = old_row else return true
    later = new_row.map(saved => after.replays_in(saved)) else []
    before.replays_in(was).all(replay => {
      is_kept = later.any(it => it.talk.id == replay.talk.id)
        and not replay.is_put_off_in(later, irish_time.at(tx.now))
      is_kept or not before.has_anyone_watched(replay)
    })
  })

  tx.guard_rule("a replay that was watched isn't dropped or put off", watched_replays_stay)
}

fn roll_rules(before: State, after: State, unchanged: Unchanged, edit tx: Tx) {
  may_change = is_by_secretariat(tx) or unchanged.roll
  kept_roll = tx.keeps_rule("only the secretariat changes the roll", may_change)
  proved require kept_roll

  matches_accounts = after.people.all_changes(
    before.people,
    (id, _, _) => after.matches_account(id, tx),
  ) and tx.members.new_roles().all(change => after.matches_account(change.id, tx))
  tx.guard_rule("the roll agrees with each account", matches_accounts)
}

fn State.matches_account(self, id: Str, tx: Tx) -> Bool {
  on_roll = @people.get(id).map(person => (person.role.rank(), person.has_left))
  on_roll == tx.members.get(id).map(account => (account.role, account.disabled))
}
