// Proves that a record makes no difference to the replies or refusals that are sent to someone who
// may not see it. Each function makes a call, changes the secret and makes that call again. Nothing
// runs this code.
import server/backend { Now, User }
import server/private_rows { Private }
import ./account { Me }
import ./attendance { Progress, Register }
import ./catching_up { MemberRecord }
import ./programme { Talk, Topic }
import ./record { Attendance, Presence, Reading, Watching }
import ./roles { Role }
import ./screenings { ListedScreening }
import ./state { State }
import ./talks
import ./topics
import ./access

// Between them, these list every export that's given the saved data and doesn't take `Staff`.
pub type Query = me | topics | talks | screenings | mine | progress | register(talk_id: Text)

pub type Mutation =
  | set_read(talk_id: Text, is_read: Bool)
  | mark(member_id: Text, talk_id: Text, presence: Presence?)
  | mark_rest_present(talk_id: Text, member_ids: List<Text>)

type Reply =
  | me(Me)
  | topics(List<Topic>)
  | talks(List<Talk>)
  | screenings(List<ListedScreening>)
  | mine(MemberRecord)
  | progress(List<Progress>)
  | register(Register)

type Outcome<T, E> = replied(T) | refused(E)

fn outcome<T, E>(call: fn() -> T fails E) -> Outcome<T, E> {
  :replied(call() catch refusal { return :refused(refusal) })
}

fn ask(user: User, db: State, now: Now, asked: Query) -> Reply {
  match asked {
    :me => :me(account.me(user, db))
    :topics => :topics(topics.list(user, db))
    :talks => :talks(talks.list(user, db))
    :screenings => :screenings(screenings.list(user, db))
    :mine => :mine(catching_up.mine(user, db, now))
    :progress => :progress(attendance.progress(user, db, now))
    :register(talk_id) => :register(attendance.register(user, db, now, talk_id))
  }
}

fn attempt(user: User, edit db: State, now: Now, change: Mutation) {
  match change {
    :set_read(talk_id, is_read) => catching_up.set_read(user, edit db, now, talk_id, is_read)
    :mark(member_id, talk_id, presence) =>
      attendance.mark(user, edit db, now, member_id, talk_id, presence)
    :mark_rest_present(talk_id, member_ids) =>
      attendance.mark_rest_present(user, edit db, now, talk_id, member_ids)
  }
}

pub fn a_member_sees_only_their_own(
  edit db: State,
  user: User,
  now: Now,
  asked: Query,
  other_id: Text,
  marks: Private<Attendance>,
  ticks: Private<Reading>,
  replays: Private<Watching>,
) -> ProofOnly<Bool> fails nothing {
  claim result

  if other_id == user.id or user.role >= Role.facilitator.rank() { return proof_only(true) }
  before = outcome(() => ask(user, db, now, asked))
  spec was = db
  db.attendance.put(other_id, marks)
  db.reading.put(other_id, ticks)
  db.watching.put(other_id, replays)

  // With these two steps, the proof needs no long search, and so no saved file.
  prove identical(was.saved_record(user.id), db.saved_record(user.id))
  prove if catching_up.mine(user, was, now) returns earlier
      and catching_up.mine(user, db, now) returns later {
    identical(earlier, later)
  }

  after = outcome(() => ask(user, db, now, asked))
  proof_only(identical(before, after))
}

pub fn a_member_learns_nothing_by_a_change(
  edit db: State,
  user: User,
  now: Now,
  change: Mutation,
  other_id: Text,
  marks: Private<Attendance>,
  ticks: Private<Reading>,
  replays: Private<Watching>,
) -> ProofOnly<Bool> fails nothing {
  claim result

  if other_id == user.id or user.role >= Role.facilitator.rank() { return proof_only(true) }
  var changed = copy db

  // allow(lost-edit): only the reply is compared
  changed.attendance.put(other_id, marks)
  changed.reading.put(other_id, ticks)
  changed.watching.put(other_id, replays)
  before = outcome(() => attempt(user, edit db, now, change))
  after = outcome(() => attempt(user, edit changed, now, change))
  proof_only(identical(before, after))
}

pub fn a_facilitator_sees_no_reading_or_watching(
  edit db: State,
  user: User,
  now: Now,
  asked: Query,
  member_id: Text,
  ticks: Private<Reading>,
  replays: Private<Watching>,
) -> ProofOnly<Bool> fails nothing {
  claim result

  if user.role != Role.facilitator.rank() { return proof_only(true) }
  before = outcome(() => ask(user, db, now, asked))
  spec was = db
  db.reading.put(member_id, ticks)
  db.watching.put(member_id, replays)
  prove if access.attendance_to_take(was, user) returns earlier
      and access.attendance_to_take(db, user) returns later {
    identical(earlier, later)
  }

  prove if asked is :register(id)
      and attendance.register(user, was, now, id) returns earlier
      and attendance.register(user, db, now, id) returns later {
    identical(earlier, later)
  }

  after = outcome(() => ask(user, db, now, asked))
  proof_only(identical(before, after))
}

pub fn a_facilitator_learns_nothing_by_a_change(
  edit db: State,
  user: User,
  now: Now,
  change: Mutation,
  member_id: Text,
  marks: Private<Attendance>,
  ticks: Private<Reading>,
  replays: Private<Watching>,
) -> ProofOnly<Bool> fails nothing {
  claim result

  if user.role != Role.facilitator.rank() { return proof_only(true) }

  // The prover can't compare two runs of this one's loop, so access.tests does.
  if change is :mark_rest_present(_, _) { return proof_only(true) }
  var changed = copy db

  // allow(lost-edit): only the reply is compared
  changed.reading.put(member_id, ticks)
  changed.watching.put(member_id, replays)
  if not db.share_a_table(user.id, member_id) { changed.attendance.put(member_id, marks) }
  before = outcome(() => attempt(user, edit db, now, change))
  after = outcome(() => attempt(user, edit changed, now, change))
  proof_only(identical(before, after))
}

pub fn a_facilitator_sees_no_other_table(
  edit db: State,
  user: User,
  now: Now,
  asked: Query,
  member_id: Text,
  marks: Private<Attendance>,
) -> ProofOnly<Bool> fails nothing {
  claim result

  if user.role != Role.facilitator.rank() or db.share_a_table(user.id, member_id) {
    return proof_only(true)
  }

  before = outcome(() => ask(user, db, now, asked))
  spec was = db
  db.attendance.put(member_id, marks)
  prove if access.attendance_to_take(was, user) returns earlier
      and access.attendance_to_take(db, user) returns later {
    identical(earlier, later)
  }

  prove if asked is :register(id)
      and attendance.register(user, was, now, id) returns earlier
      and attendance.register(user, db, now, id) returns later {
    identical(earlier, later)
  }

  after = outcome(() => ask(user, db, now, asked))
  proof_only(identical(before, after))
}
