// The roll, and what the secretariat does to the people on it. They can demote or remove each
// other, but not themselves, so one of them is always left.
//
// Nothing here sets a password, or the address of an account that's in use, since whoever can do
// that can sign in as anyone. People choose their own passwords, by a link that's mailed to them.
import calls { Edit }
import fields
import time
import server/backend { After, Now, Staff, Tx }
import server/members
import ./account_mail { CanSend }
import ./irish_time
import ./member_list
import ./person { Name, Person, TableNumber }
import ./roles { Role }
import ./state { database, State }

// If the role went to whoever came first, a stranger could take over a new server.
pub fn add_first_admin() {
  members.add_admin_from_env_with(
    "ADMIN_EMAIL",
    "ADMIN_PASSWORD",
    database,
    Role.secretariat.rank(),
    (draft, admin) => {
      if draft.tx.role < Role.secretariat.rank() { panic("this change is the new admin's own") }
      draft.state.people.put(admin.id, Person {
        id: admin.id,
        name: "Secretariat",
        role: :secretariat,
      })
    },
  )
}

pub data PersonDetails {
  name: Name,
  role: Role = :member,
  table_number: TableNumber? = none,
  joined_on: time.Date? = none,
}

pub type Status = active | invited | left

pub data ListedPerson {
  key id: Text,
  details: PersonDetails,
  email: Text,
  status: Status,
  is_me: Bool,
}

pub ListedPerson is fields.Fields

fn details_of(person: Person) -> PersonDetails {
  Person { name, role, table_number, joined_on, .. } = person
  PersonDetails { name, role, table_number, joined_on }
}

fn status_of(account: members.Member) -> Status {
  if account.disabled { :left } else if account.invited { :invited } else { :active }
}

export query list(staff: Staff) -> List<ListedPerson> {
  database.members().list().items.filter_map(account => ListedPerson {
    id: account.id,
    details: details_of(try database.state().people.get(account.id)),
    email: account.name,
    status: status_of(account),
    is_me: account.id == staff.id,
  })
}

// The day that the forms for inviting people start with. The browser's may not be Ireland's.
export query today(_: Staff, now: Now) -> time.Date { irish_time.at(now).day }

// Adds someone, and mails them a link. Checking the mail settings needs a port, which a transaction
// can't use. So this returns `After`, and the `save` below is the transaction.
export mutation invite(_: Staff, email: Text, details: PersonDetails) -> After<Invitations, Int> {
  After(Invitations { can_send: account_mail.check_can_send(), invitees: [(email, details)] })
}

// Invites everyone on the list or nobody, and returns how many there were.
export mutation invite_members(
  _: Staff,
  list: Text,
  joined_on: time.Date? = none,
) -> After<Invitations, Int> {
  can_send = account_mail.check_can_send()
  invitees = member_list.read(list).map(
    listed => (
      copy listed.address,
      PersonDetails { name: listed.name, table_number: listed.table_number, joined_on },
    )
  )
  After(Invitations { can_send, invitees })
}

data Invitations { can_send: CanSend, invitees: List<(Text, PersonDetails)> }

Invitations is backend.Change {
  fn save(self, staff: Staff, edit db: State, edit tx: Tx) -> Int {
    for (address, PersonDetails { name, role, table_number, joined_on }) in @invitees {
      invariant every id: Text {
        identical(db.people.row(id), (old db).people.row(id)) or (old db).people.row(id) is none
      }

      if tx.members.by_name(address) is not none {
        fail calls.invalid("{address} is already on the roll, or is listed twice.")
      }

      account = account_mail.invite(@can_send, edit tx, address, staff, database)
      members.set_role(edit tx, account.id, role.rank(), members.as_staff(staff), database)
      db.people.insert(account.id, Person { id: account.id, name, role, table_number, joined_on })
    }

    @invitees.size
  }
}

// Mails a new link, which ends the old one.
export mutation invite_again(_: Staff, id: Text) -> After<NewLink, ()> {
  After(NewLink { can_send: account_mail.check_can_send(), id })
}

data NewLink { can_send: CanSend, id: Text }

NewLink is backend.Change {
  fn save(self, staff: Staff, edit _db: State, edit tx: Tx) {
    account = invitee(tx, @id)
    _ = account_mail.invite(@can_send, edit tx, account.name, staff, database)
  }
}

// The account of someone who hasn't accepted their invitation.
fn invitee(tx: Tx, id: Str) -> members.Member {
  account = tx.members.get(id) else fail calls.not_found("That person is no longer on the roll.")
  if not account.invited {
    fail calls.invalid("They've already accepted their invitation.")
  }

  account
}

// Invites the same person at another address, which ends every earlier link. Their details and
// marks are saved under their id, which stays.
export mutation correct_address(_: Staff, id: Text, change: Edit<Text>) -> After<NewAddress, Text> {
  After(NewAddress { can_send: account_mail.check_can_send(), id, change })
}

data NewAddress { can_send: CanSend, id: Text, change: Edit<Text> }

NewAddress is backend.Change {
  fn save(self, staff: Staff, edit db: State, edit tx: Tx) -> Text {
    // The harms: the secretariat takes over an account that's in use, or a member loses a mark.
    claim before members.set_name(_, id, _, _, _) {
      id == @id and (old tx).members.get(@id) is some(account) and account.invited
    }

    claim identical(db, old db)

    account = invitee(tx, @id)
    if account.disabled {
      fail calls.invalid("They're marked as having left. Bring them back first.")
    }

    address = @change.over(account.name)
    if tx.members.by_name(address) is not none {
      fail calls.invalid("{address} is already on the roll.")
    }

    // One of the secretariat can't change an equal's address, so the role is set aside for that.
    permission = members.as_staff(staff)
    members.set_role(edit tx, @id, Role.member.rank(), permission, database)
    members.set_name(edit tx, @id, address, permission, database)
    members.set_role(edit tx, @id, account.role, permission, database)
    account_mail.invite(@can_send, edit tx, address, staff, database).name
  }
}

// Removes someone who hasn't accepted, which ends their link and frees their address.
export mutation withdraw(staff: Staff, edit db: State, edit tx: Tx, id: Text) {
  members.withdraw_invitation(edit tx, id, members.as_staff(staff), database)
  db.people.remove(id)
  db.attendance.remove(id)
  db.watching.remove(id)
}

export mutation update(
  staff: Staff,
  edit db: State,
  edit tx: Tx,
  id: Text,
  change: Edit<PersonDetails>,
) -> PersonDetails {
  person = db.person(id)
  details = change.over(details_of(person))
  PersonDetails { name, role, table_number, joined_on } = details
  if role != person.role {
    if id == staff.id {
      fail calls.forbidden("You can't change your own role. Ask a colleague.")
    }

    members.set_role(edit tx, id, role.rank(), members.as_staff(staff), database)
  }

  save(edit db, id, Person { ..person, name, role, table_number, joined_on }, tx.now)
  details
}

// Moves several people at once, as when the tables are mixed for a new weekend.
export mutation seat(
  _: Staff,
  edit db: State,
  now: Now,
  ids: List<Text>,
  table_number: TableNumber,
) {
  for id in ids {
    save(edit db, id, Person { ..db.person(id), table_number }, now)
  }
}

// Someone who has left can't sign in and isn't counted, but their record stays in case they return.
export mutation set_has_left(staff: Staff, edit db: State, edit tx: Tx, id: Text, has_left: Bool) {
  if has_left {
    members.disable(edit tx, id, members.as_staff(staff), database)
  } else {
    members.enable(edit tx, id, members.as_staff(staff), database)
  }

  save(edit db, id, Person { ..db.person(id), has_left }, tx.now)
}

// Saves a change to someone on the roll, with its time if it gives a member a new place.
fn save(edit db: State, id: Str, take changed: Person, now: Moment) {
  was = db.person(id)
  if changed.is_serving() and (not was.is_serving() or changed.table_number != was.table_number) {
    changed.placed_at = irish_time.at(now)
  }

  db.people.put(id, changed)
}
