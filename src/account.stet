// Signing in, and a user's own account.
import calls { Edit }
import server/backend { Password, Session, User }
import ../share/roles { Role }
import ./access
import ./state { database, name_key, State }

pub type UserName = state.UserName

pub data Me { id: Text, name: Text, role: Role, can_scout: Bool, can_manage: Bool }

export query me(user: User, db: State) -> Me {
  Me {
    id: user.id,
    name: db.name_of(user.id),
    role: roles.with_rank(user.role),
    can_scout: access.can_scout(user),
    can_manage: access.can_manage(user),
  }
}

export mutation rename(user: User, edit db: State, change: Edit<UserName>) -> UserName {
  name = change.over(db.names.get(user.id) else panic("every account is saved with a name"))
  set_name(edit db, user.id, name)
  name
}

// The history and Change scout tell people apart only by their names.
pub fn set_name(edit db: State, id: Str, name: UserName) {
  is_their_own = db.names.get(id) is some(own) and name_key(own) == name_key(name)
  if not is_their_own and db.has_account_named(name) {
    fail calls.invalid("Someone else has that name. Add a surname or an initial.", field: "name")
  }

  db.names.put(id, name)
}

export mutation sign_in(edit session: Session, email: Text, password: Password) by anyone {
  safe to repeat

  backend.sign_in(edit session, email, password, database)
}

export mutation change_password(
  edit session: Session,
  user: User,
  old_password: Password,
  new_password: Password,
) {
  backend.change_password(edit session, user, old_password, new_password, database, (_, _) => {})
}
