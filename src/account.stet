// Signing in, and a user's own account.
import server/backend { Password, Session, User }
import ./roles { Role }
import ./state { database, State }

pub data Me { name: Text, role: Role, table_number: Int? }

export query me(user: User, db: State) -> Me {
  person = db.person(user.id)
  Me { name: person.name, role: person.role, table_number: person.table_number }
}

export mutation sign_in(edit session: Session, email: Text, password: Password) by anyone {
  safe to repeat

  backend.sign_in(edit session, email, password, database)
}

export mutation change_password(
  edit session: Session,
  user: User,
  old_password: Password,
  new_password: Password,
) {
  backend.change_password(edit session, user, old_password, new_password, database, (_, _) => {})
}
