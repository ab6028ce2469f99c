// An officer's changes to people's groups and shares.
import calls { Seen }
import server/backend { Tx, User }
import server/private_rows { Private }
import ./access
import ./account
import ./course { Reason }
import ./lookalikes { looks_blank }
import ./state { State }
import ./subjects { Year }
import ./terms { Reduction, Share, Terms }

// Whose terms a screen shows, and how far they had got. A change passes this back, and is refused
// if they've changed since.
pub data Version { person: Text, year: Year, revision: Int }

// What an officer fills in. `group` is none for Standard.
pub data Choice { group: Int?, share: Share, reason: Reason? }

export mutation set(user: User, edit db: State, edit tx: Tx, seen: Seen<Version>, choice: Choice) {
  Version { person, year, .. } = seen.value
  saved = access.terms_to_set(db, user, person, year)
  seen.check_unchanged(Version { person, year, revision: saved.revision })
  check_group(db, year, choice.group)
  save(edit db, seen.value, saved, choice.group, reduction_for(db, tx, saved, choice))
}

// A refusal saves nothing, so this moves all of them or none.
export mutation put_in_group(user: User, edit db: State, seen: Seen<List<Version>>, group: Int?) {
  current = seen.value.map(it => Version {
    ..it,
    revision: access.terms_to_set(db, user, it.person, it.year).revision,
  })

  seen.check_unchanged(
    current,
    message: "Nobody was moved, since someone's group or share has changed since you picked them. Check them and try again.",
  )
  for whose in current {
    check_group(db, whose.year, group)
    saved = access.terms_to_set(db, user, whose.person, whose.year)
    save(edit db, whose, saved, group, saved.reduction)
  }
}

fn check_group(db: State, year: Year, group: Int?) {
  if not db.required_in(year).has_group(group) {
    fail calls.invalid("That group has been removed. Choose another.")
  }
}

fn reduction_for(db: State, tx: Tx, saved: Terms, choice: Choice) -> Reduction? {
  if choice.share == 100 { return none }
  reason = choice.reason else fail no_reason()
  if looks_blank(reason) { fail no_reason() }

  // Whoever changes only the group hasn't set the share.
  if saved.reduction is some(was) and was.share == choice.share and was.reason == reason {
    return was
  }

  Reduction { share: choice.share, reason, set_by: account.name_of(db, tx.user_id), set_at: tx.now }
}

fn no_reason() -> calls.CallError {
  calls.invalid("Give a reason, in up to 500 characters.", field: "reason")
}

// A save that changes nothing leaves the revision alone, so it stops no other officer.
pub fn save(edit db: State, whose: Version, saved: Terms, group: Int?, reduction: Reduction?) {
  if group == saved.group and reduction == saved.reduction { return }
  changed = Terms { group, reduction, revision: saved.revision + 1 }
  db.terms.put((whose.person, whose.year), Private(whose.person, changed))
}
