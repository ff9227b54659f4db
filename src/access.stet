// Who may see and do what to a member's record. Its rows are private, and only the functions here
// can open them for a query, a mutation or a job. What's just for the secretariat takes `Staff`
// instead.
import calls
import server/backend { Staff, User }
import server/private_rows { Private }
import ./person { Person }
import ./record { Attendance, Reading, Record, Watching }
import ./roles { Role }
import ./state { State }

fn role_of(user: User) -> Role { roles.with_rank(user.role) }

fn is_their_facilitator(db: State, user: User, member_id: Str) -> Bool {
  role_of(user) is :facilitator and db.share_a_table(user.id, member_id)
}

fn may_mark(db: State, user: User, member_id: Str) -> Bool {
  member_id != user.id
    and (role_of(user) is :secretariat or is_their_facilitator(db, user, member_id))
}

pub fn check_is_member(user: User) {
  if role_of(user) is not :member {
    fail calls.forbidden("Only the assembly's members have a record of their own.")
  }
}

pub fn check_takes_attendance(user: User) {
  if role_of(user) is :member {
    fail calls.forbidden("Only facilitators and the secretariat take attendance.")
  }
}

spec fn takes_attendance_of(db: State, user: User, member_id: Str) -> Bool {
  member_id != user.id
    and (user.role >= Role.secretariat.rank()
      or (user.role >= Role.facilitator.rank() and db.share_a_table(user.id, member_id)))
}

fn members_to_mark(db: State, user: User) -> List<Person> {
  claim result == db.serving_members().filter(member => takes_attendance_of(db, user, member.id))

  db.serving_members().filter(member => may_mark(db, user, member.id))
}

// As much of a member's record as whoever marks them may know.
pub spec fn known_record(db: State, user: User, member_id: Str) -> Record {
  saved = db.saved_record(member_id)
  if user.role >= Role.secretariat.rank() { saved } else { Record { attendance: saved.attendance } }
}

// The members whose attendance the user takes, each with their record. A facilitator gets only its
// attendance, so nothing that's worked out from this can give away a tick or a replay.
pub fn attendance_to_take(db: State, user: User) -> List<(Person, Record)> {
  claim succeeds == (user.role >= Role.facilitator.rank())
  claim if succeeds {
    identical(
      result,
      members_to_mark(db, user).map(member => (member, known_record(db, user, member.id))),
    )
  }

  check_takes_attendance(user)
  members_to_mark(db, user).map(member => {
    known = if role_of(user) is :secretariat {
      whole_record(db, user, member.id)
    } else {
      Record { attendance: attendance(db, user, member.id) }
    }

    (copy member, known)
  })
}

pub spec fn is_marker(db: State, user: User, member_id: Str) -> Bool {
  takes_attendance_of(db, user, member_id)
    and db.people.row(member_id) is some(member)
    and member.role is :member
    and not member.has_left
}

pub fn check_may_mark(db: State, user: User, member_id: Str) {
  claim succeeds == is_marker(db, user, member_id)

  check_takes_attendance(user)
  if not may_mark(db, user, member_id) {
    fail calls.forbidden("That member isn't at your table now.")
  }

  if not db.person(member_id).is_serving() {
    fail calls.invalid("That person is no longer a member.")
  }
}

pub fn attendance(db: State, user: User, member_id: Str) -> Attendance {
  claim succeeds
    == (member_id == user.id
      or user.role >= Role.secretariat.rank()
      or (user.role >= Role.facilitator.rank() and db.share_a_table(user.id, member_id)))
  claim if succeeds { identical(result, db.saved_record(member_id).attendance) }

  if member_id != user.id and not may_mark(db, user, member_id) { fail calls.not_found() }
  open(db.attendance.get(member_id), member_id) else Attendance {}
}

pub fn reading(db: State, user: User, member_id: Str) -> Reading {
  claim succeeds == (member_id == user.id or user.role >= Role.secretariat.rank())
  claim if succeeds { identical(result, db.saved_record(member_id).reading) }

  if member_id != user.id and role_of(user) is not :secretariat { fail calls.not_found() }
  open(db.reading.get(member_id), member_id) else Reading {}
}

pub fn watching(db: State, user: User, member_id: Str) -> Watching {
  claim succeeds == (member_id == user.id or user.role >= Role.secretariat.rank())
  claim if succeeds { identical(result, db.saved_record(member_id).watching) }

  if member_id != user.id and role_of(user) is not :secretariat { fail calls.not_found() }
  open(db.watching.get(member_id), member_id) else Watching {}
}

pub fn whole_record(db: State, user: User, member_id: Str) -> Record {
  claim succeeds == (member_id == user.id or user.role >= Role.secretariat.rank())
  claim if succeeds { identical(result, db.saved_record(member_id)) }

  Record {
    attendance: attendance(db, user, member_id),
    reading: reading(db, user, member_id),
    watching: watching(db, user, member_id),
  }
}

// Gives `f` each member who hasn't left, by name, with their whole record. It opens one at a time,
// which is much quicker than holding them all.
pub fn map_records<T: Owned>(
  db: State,
  staff: Staff,
  f: pure fn(Person, take Record) -> T,
) -> List<T> {
  claim if succeeds {
    identical(result, db.serving_members().map(member => f(member, db.saved_record(member.id))))
  }

  user = User.of_staff(staff)
  db.serving_members().map(member => f(member, whole_record(db, user, member.id)))
}

// A job has no user to check, so main.stet lets only the one that mails a member call this.
pub fn record_to_mail(db: State, member_id: Str) -> Record {
  claim identical(result, db.saved_record(member_id))

  Record {
    attendance: open(db.attendance.get(member_id), member_id) else Attendance {},
    reading: open(db.reading.get(member_id), member_id) else Reading {},
    watching: open(db.watching.get(member_id), member_id) else Watching {},
  }
}

fn open<T: Copy + Owned>(stored: Private<T>?, member_id: Str) -> T? {
  row = try stored
  row.read(private_rows.read_as(member_id)) else panic("a row is saved under its owner's id")
}
