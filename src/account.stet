// Joining, signing in, and a user's own account.
import calls { Edit }
import server/backend { Password, Session, User }
import server/members { Members }
import ../share/joining { anyone_may_join }
import ./account_mail
import ./lookalikes { looks_blank }
import ./roles { Role }
import ./state { database, State }

pub type UserName = state.UserName

pub fn name_of(db: State, user_id: Str) -> Text { db.names.get(user_id) else "" }

// The address that they sign in with. Unlike a name, it's theirs alone, and never changes.
pub fn email_of(everyone: Members, user_id: Str) -> Text {
  everyone.get(user_id)?.name else panic("an account is never deleted")
}

pub fn check_name(name: Str, field: Str? = "name") {
  if looks_blank(name) {
    fail calls.invalid("Enter a name of up to 100 characters.", field: field)
  }
}

pub fn add_name(edit db: State, user_id: Str, name: UserName) {
  require not looks_blank(name)

  db.names.insert(user_id, name)
}

fn own_name(user: User, db: State) -> UserName {
  db.names.get(user.id) else panic("every account has a name")
}

export query my_name(user: User, db: State) -> UserName { own_name(user, db) }

export mutation rename(user: User, edit db: State, typed: Edit<UserName>) -> UserName {
  name = typed.over(own_name(user, db))
  if name != own_name(user, db) { check_name(name, field: none) }
  db.names.put(user.id, name)
  name
}

export query is_officer(user: User) -> Bool { user.role >= Role.officer.rank() }
export query is_admin(user: User) -> Bool { user.role >= Role.admin.rank() }

// The page calls this twice: the first call mails a code, and the second brings it. Without that, a
// stranger could take someone's address, and be given their records by officers who go by it. The
// function that's passed last runs in the transaction that adds the user. It can refuse them or
// save rows.
export mutation join(
  edit session: Session,
  name: UserName,
  email: Text,
  password: Password,
  code: Text?,
) by anyone {
  safe to repeat

  if not anyone_may_join { fail calls.forbidden("You need an invitation to join.") }
  check_name(name)
  account_mail.check_can_send()
  backend.sign_up_with_code(edit session, email, password, code, database, (draft, user) => {
    add_name(edit draft.state, user.id, name)
  })
}

export mutation sign_in(edit session: Session, email: Text, password: Password) by anyone {
  safe to repeat

  backend.sign_in(edit session, email, password, database)
}

export mutation change_password(
  edit session: Session,
  user: User,
  old_password: Password,
  new_password: Password,
) {
  backend.change_password(edit session, user, old_password, new_password, database, (_, _) => {})
}
