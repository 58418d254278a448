// Signing in, and a user's own account.
import calls { Edit }
import server/backend { Password, Session, Tx, User }
import ../share/name_keys
import ./roles { Role }
import ./state { database, State }

pub type UserName = state.UserName

pub fn name_of(db: State, user_id: Str) -> Text { db.names.get(user_id) else "" }

export query has_accounts(db: State) -> Bool by anyone { db.names.size() > 0 }

export query my_name(user: User, db: State) -> Text { name_of(db, user.id) }

export mutation rename(
  user: User,
  edit db: State,
  edit tx: Tx,
  change: Edit<UserName>,
) -> UserName {
  name = change.over(name_of(db, user.id))
  check_name_is_free(db, tx, user.id, name)
  db.names.put(user.id, name)
  name
}

// Work is handed to people by name, so two with the same one would get each other's.
pub fn is_name_taken(db: State, tx: Tx, user_id: Str, name: Str) -> Bool {
  others = tx.members.list().items.filter(member => member.id != user_id)
  others.any(other => name_keys.of(name_of(db, other.id)) == name_keys.of(name))
}

pub fn check_name_is_free(db: State, tx: Tx, user_id: Str, name: Str) {
  if is_name_taken(db, tx, user_id, name) {
    fail calls.invalid("Someone here already has that name. Add an initial or a team to it.")
  }
}

export query is_director(user: User) -> Bool { user.role >= Role.director.rank() }
export query is_admin(user: User) -> Bool { user.role >= Role.admin.rank() }

// People only join by invitation (people.invite). This tells that to anyone who calls it.
export mutation join(
  edit _session: Session,
  name: UserName,
  email: Text,
  password: Password,
  code: Text?,
) by anyone {
  safe to repeat

  _ = (name, email, password, code)  // A call has these names, so they can't begin with a _.
  fail calls.forbidden("You need an invitation to join.")
}

export mutation sign_in(edit session: Session, email: Text, password: Password) by anyone {
  safe to repeat

  backend.sign_in(edit session, email, password, database)
}

export mutation change_password(
  edit session: Session,
  user: User,
  old_password: Password,
  new_password: Password,
) {
  backend.change_password(edit session, user, old_password, new_password, database, (_, _) => {})
}
