// Signing in, and a user's own account.
import calls
import server/backend { Password, Session, User }
import ../share/characters { looks_blank }
import ./access
import ./roles { Role }
import ./state { database, State }

pub type UserName = state.UserName

pub fn name_of(db: State, user_id: Str) -> Text {
  claim result == (db.names.row(user_id) else "")

  db.names.get(user_id) else ""
}

pub fn check_new_name(name: UserName) {
  if looks_blank(name) {
    fail calls.invalid("Enter a name of up to 100 characters.", field: "name")
  }
}

pub data Profile { name: Text, role: Role, is_chief: Bool }

export query me(user: User, db: State) -> Profile {
  Profile {
    name: name_of(db, user.id),
    role: roles.with_rank(user.role),
    is_chief: access.is_chief(user),
  }
}

// Accounts are by invitation alone. The page never calls this, which tells any other caller why.
export mutation join(
  edit _session: Session,
  name: UserName,
  email: Text,
  password: Password,
  code: Text?,
) by anyone {
  safe to repeat

  _ = (name, email, password, code)  // A request that has a field which isn't listed is malformed.
  fail calls.forbidden("You need an invitation to join.")
}

export mutation sign_in(edit session: Session, email: Text, password: Password) by anyone {
  safe to repeat

  backend.sign_in(edit session, email, password, database)
}

export mutation change_password(
  edit session: Session,
  user: User,
  old_password: Password,
  new_password: Password,
) {
  backend.change_password(edit session, user, old_password, new_password, database, (_, _) => {})
}
