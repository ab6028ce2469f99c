// What officers and admins do to other people's accounts. Each can change those of a lower rank,
// and admins can also demote or disable each other. Nobody can change their own, so an admin is
// always left.
//
// Nothing here sets a password or an address, since whoever can do that can sign in as anyone, and
// read what's private to them. People choose their own passwords, by a link that's mailed to them.
import calls
import fields
import server/backend { After, Staff, Tx }
import server/members { Members }
import server/password_reset
import ../share/texts { UserName }
import ./account
import ./account_mail
import ./blanks
import ./lookalikes { looks_blank }
import ./roles
import ./roles { Role }
import ./state { database, State }

// If the role went to whoever joined first, a stranger could take over a new server. If no admin
// can sign in, a new ADMIN_EMAIL adds another, who can then disable the old ones.
pub fn add_first_admin() {
  members.add_admin_from_env_with(
    "ADMIN_EMAIL",
    "ADMIN_PASSWORD",
    database,
    Role.admin.rank(),
    (draft, admin) => { add_name(edit draft.state, admin.id, "Admin") },
  )
}

fn add_name(edit db: State, user_id: Str, name: UserName) {
  // The proof of the rule against blanks needs this, since it can't work out `looks_blank` itself.
  require not looks_blank(name)

  db.names.insert(user_id, name)
}

pub data Person {
  key id: Text,
  name: Text,
  email: Text,
  role: Role,
  is_invited: Bool,
  is_disabled: Bool,
  may_change: Bool,
}

pub Person is fields.Fields

export query list(officer: Staff) -> List<Person> {
  database.members().list().items.map(member => Person {
    id: member.id,
    name: account.name_of(database.state(), member.id),
    email: member.name,
    role: roles.with_rank(member.role),
    is_invited: member.invited,
    is_disabled: member.disabled,
    may_change: member.role < officer.role
      or (member.role == officer.role
        and officer.role >= Role.admin.rank()
        and member.id != officer.id),
  })
}

// Adds a member, and mails them a link. Until they've used it, inviting them again sends a new one.
// Checking the mail settings needs a port, which a transaction can't use. So this returns `After`,
// and Invitation's `save` is the transaction.
export mutation invite(_: Staff, name: UserName, email: Text, role: Role) -> After<Invitation, ()> {
  account_mail.check_can_send()
  After(Invitation { name, email, role })
}

data Invitation { name: UserName, email: Text, role: Role }

Invitation is backend.Change {
  fn save(self, officer: Staff, edit db: State, edit tx: Tx) {
    if @role is not :staff { roles.check_at_least(officer.role, :admin) }
    blanks.check<UserName>(@name, field: "name")
    member = password_reset.invite(edit tx, @email, members.as_staff(officer), database)
    members.set_role(edit tx, member.id, @role.rank(), members.as_staff(officer), database)
    db.names.put(member.id, @name)
    db.invited_by.put(member.id, tx.user_id)
  }
}

export mutation withdraw(officer: Staff, edit db: State, edit tx: Tx, id: Text) {
  claim db.names.differs_only_at(old db.names, id)

  cancel_invitation(officer, edit db, edit tx, id)
}

// Someone who is listed in a question. They have their address too, since two may have one name.
pub data Named { name: Text, key email: Text }

// Those who would be erased if that person were disabled or demoted now. Only an admin can do that
// to someone who invites.
export query guests_of(officer: Staff, id: Text) -> List<Named> {
  roles.check_at_least(officer.role, :admin)
  open_invitations(database.state(), database.members(), id).map(guest => Named {
    name: account.name_of(database.state(), guest),
    email: account.email_of(database.members(), guest),
  })
}

// If that lowers their role, it returns how many of their invitations were cancelled.
export mutation set_role(
  officer: Staff,
  edit db: State,
  edit tx: Tx,
  id: Text,
  role: Role,
  is_confirmed: Bool = false,
) -> Int? {
  claim if succeeds and not is_confirmed { erases_nobody(old db, db) }

  roles.check_at_least(officer.role, :admin)
  is_lower = tx.members.get(id) is some(member) and role.rank() < member.role
  members.set_role(edit tx, id, role.rank(), members.as_staff(officer), database)
  if is_lower {
    cancel_invitations_from(officer, edit db, edit tx, id, is_confirmed)
  } else {
    none
  }
}

// For someone who has left. They're signed out and can't sign in, and their rows stay. Disabling
// them returns how many of their invitations were cancelled.
export mutation set_disabled(
  officer: Staff,
  edit db: State,
  edit tx: Tx,
  id: Text,
  is_disabled: Bool,
  is_confirmed: Bool = false,
) -> Int? {
  claim if succeeds and not is_confirmed { erases_nobody(old db, db) }

  if is_disabled {
    members.disable(edit tx, id, members.as_staff(officer), database)
    cancel_invitations_from(officer, edit db, edit tx, id, is_confirmed)
  } else {
    members.enable(edit tx, id, members.as_staff(officer), database)
    none
  }
}

spec fn erases_nobody(before: State, after: State) -> Bool {
  identical(after.names, before.names) and identical(after.terms, before.terms)
}

// Otherwise they could come back by a link that they'd sent to another address of their own. Even
// an expired or disabled one goes, so that nothing can revive it.
fn cancel_invitations_from(
  officer: Staff,
  edit db: State,
  edit tx: Tx,
  sender: Str,
  is_confirmed: Bool,
) -> Int {
  open = open_invitations(db, tx.members, sender)
  if open.is_empty() { return 0 }

  // What's confirmed isn't a list, or a leaver could put this off for good by inviting more people.
  if not is_confirmed {
    fail calls.invalid("That would cancel their open invitations, so it has to be confirmed.")
      .with_code("unconfirmed_cancelling")
  }

  for id in open {
    invariant every user: Text {
      db.names.row(user) is none or db.names.row(user) == (old db).names.row(user)
    }

    invariant every key: (Text, Int) {
      db.terms.row(key) is none or db.terms.row(key) == (old db).terms.row(key)
    }

    cancel_invitation(officer, edit db, edit tx, id)
  }

  open.size
}

fn open_invitations(db: State, everyone: Members, sender: Str) -> List<Text> {
  db.invited_by.all()
    .keys()
    .filter(id => db.invited_by.get(id) == sender and everyone.get(id)?.invited == true)
}

// Removes someone who hasn't accepted, which ends their link and frees their address.
fn cancel_invitation(officer: Staff, edit db: State, edit tx: Tx, id: Str) {
  members.withdraw_invitation(edit tx, id, members.as_staff(officer), database)
  db.names.remove(id)
  db.invited_by.remove(id)
  _ = db.terms.remove_range(:under(id))
}
