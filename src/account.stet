// Signing in, and a user's own account.
import calls { Edit }
import server/backend { Password, Session, User }
import server/members { Members }
import ../share/texts { UserName }
import ./blanks
import ./roles { Role }
import ./state { database, State }

pub fn name_of(db: State, user_id: Str) -> Text { db.names.get(user_id) else "" }

// The address that they sign in with. Unlike a name, it's theirs alone, and never changes.
pub fn email_of(everyone: Members, user_id: Str) -> Text {
  everyone.get(user_id)?.name else panic("an account is never deleted")
}

fn own_name(user: User, db: State) -> UserName {
  db.names.get(user.id) else panic("every account has a name")
}

export query my_name(user: User, db: State) -> UserName { own_name(user, db) }

export mutation rename(user: User, edit db: State, typed: Edit<UserName>) -> UserName {
  name = typed.over(own_name(user, db))
  if name != own_name(user, db) { blanks.check<UserName>(name, field: none) }
  db.names.put(user.id, name)
  name
}

export query is_officer(user: User) -> Bool { user.role >= Role.officer.rank() }
export query is_admin(user: User) -> Bool { user.role >= Role.admin.rank() }

// Anyone could once join by this call. The page no longer makes it, and any other caller is told
// why it doesn't work.
export mutation join(
  edit _session: Session,
  name: UserName,
  email: Text,
  password: Password,
  code: Text?,
) by anyone {
  safe to repeat

  _ = (name, email, password, code)  // These are what a caller sends, so they keep their names.
  fail calls.forbidden("You need an invitation to join.")
}

export mutation sign_in(edit session: Session, email: Text, password: Password) by anyone {
  safe to repeat

  backend.sign_in(edit session, email, password, database)
}

export mutation change_password(
  edit session: Session,
  user: User,
  old_password: Password,
  new_password: Password,
) {
  backend.change_password(edit session, user, old_password, new_password, database, (_, _) => {})
}
