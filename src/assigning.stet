// An officer's changes to people's groups and shares.
import calls { Seen }
import server/backend { Tx, User }
import server/private_rows { Private }
import ../share/terms { Reduction, Share, Terms }
import ../share/texts { Reason }
import ./access
import ./account
import ./blanks
import ./lookalikes { looks_blank }
import ./roles { Role }
import ./state { State }
import ./subjects { Year }

// Whose terms a screen shows, and how far they had got. A change passes this back, and is refused
// if they've changed since.
pub data Version { person: Text, year: Year, revision: Int }

// What an officer fills in. `group` is none for Standard.
pub data Choice { group: Int?, share: Share, reason: Reason? }

// The user may set those terms, they're still as they were seen, and their year has that group.
spec fn may_as_seen(db: State, user: User, seen: Version, group: Int?) -> Bool {
  access.may_assign(db, user, seen.person)
    and db.terms_of(seen.person, seen.year).revision == seen.revision
    and (group is none or db.required_in(seen.year).groups.any(it => it.id == group))
}

// A share below 100 has a reason. One that's left as it was saved may have come to count as blank.
spec fn has_reason(choice: Choice, saved: Terms) -> Bool {
  choice.share == 100
    or (choice.reason is some(reason)
      and (not looks_blank(reason)
        or (saved.share() == choice.share and saved.reduction?.reason == reason)))
}

export mutation set(user: User, edit db: State, edit tx: Tx, seen: Seen<Version>, choice: Choice) {
  claim succeeds
    == (may_as_seen(old db, user, seen.value, choice.group)
      and has_reason(choice, (old db).terms_of(seen.value.person, seen.value.year)))

  // It saves just what was chosen, for just that person and year.
  spec key = (seen.value.person, seen.value.year)
  claim if succeeds {
    db.terms_of(key.0, key.1).group == choice.group
      and db.terms_of(key.0, key.1).share() == choice.share
      and (choice.share == 100 or db.terms_of(key.0, key.1).reduction?.reason == choice.reason)
      and db.terms.differs_only_at(old db.terms, key)
  }

  claim identical(db.courses, old db.courses) and identical(db.requirements, old db.requirements)

  Version { person, year, .. } = seen.value
  saved = access.terms_to_set(db, user, person, year)
  seen.check_unchanged(Version { person, year, revision: saved.revision })
  check_group(db, year, choice.group)
  save(edit db, seen.value, saved, choice.group, reduction_for(db, tx, saved, choice))
}

// A refusal saves nothing, so this moves all of them or none.
export mutation put_in_group(user: User, edit db: State, seen: Seen<List<Version>>, group: Int?) {
  claim succeeds
    == (user.role >= Role.officer.rank()
      and every whose in seen.value { may_as_seen(old db, user, whose, group) })

  // Just those who were picked are moved, and nobody's share changes.
  claim every person: Text {
    every year: Int {
      if succeeds {
        db.terms_of(person, year).reduction == (old db).terms_of(person, year).reduction
          and db.terms_of(person, year).group
            == if seen.value.any(it => it.person == person and it.year == year) {
              group
            } else {
              (old db).terms_of(person, year).group
            }
      }
    }
  }

  claim identical(db.courses, old db.courses) and identical(db.requirements, old db.requirements)

  access.check_officer(user)
  current = seen.value.map(it => Version {
    ..it,
    revision: access.terms_to_set(db, user, it.person, it.year).revision,
  })

  seen.check_unchanged(
    current,
    message: "Nobody was moved, since someone's group or share has changed since you picked them. Check them and try again.",
  )
  for done, whose in current {
    invariant every person: Text {
      every year: Int {
        if current[..done].any(it => it.person == person and it.year == year)
            and (old db).terms_of(person, year).group != group {
          is_moved(old db, db, person, year, group)
        } else {
          db.terms.row((person, year)) == (old db).terms.row((person, year))
        }
      }
    }

    check_group(db, whose.year, group)
    saved = access.terms_to_set(db, user, whose.person, whose.year)
    save(edit db, whose, saved, group, saved.reduction)
    prove if (old db).terms_of(whose.person, whose.year).group != group {
      is_moved(old db, db, whose.person, whose.year, group)
    }
  }
}

pub spec fn is_moved(before: State, after: State, person: Str, year: Int, group: Int?) -> Bool {
  (was, now) = (before.terms_of(person, year), after.terms_of(person, year))
  after.terms.row((person, year))?.owner == person
    and now.group == group
    and now.reduction == was.reduction
    and now.revision == was.revision + 1
}

fn check_group(db: State, year: Year, group: Int?) {
  if not db.required_in(year).has_group(group) {
    fail calls.invalid("That group has been removed. Choose another.")
  }
}

fn reduction_for(db: State, tx: Tx, saved: Terms, choice: Choice) -> Reduction? {
  if choice.share == 100 { return none }
  reason = choice.reason else fail blanks.refusal<Reason>("reason")

  // Whoever changes only the group hasn't set the share.
  if saved.reduction is some(was) and was.share == choice.share and was.reason == reason {
    return was
  }

  blanks.check<Reason>(reason, field: "reason")
  Reduction {
    share: choice.share,
    reason,
    set_by: account.name_of(db, tx.user_id),
    set_by_email: account.email_of(tx.members, tx.user_id),
    set_at: tx.now,
  }
}

// A save that changes nothing leaves the revision alone, so it stops no other officer.
pub fn save(edit db: State, whose: Version, saved: Terms, group: Int?, reduction: Reduction?) {
  // This may make a private row (src/main.stet), but never one that's a course.
  claim identical(db.courses, old db.courses)
  claim db.terms.differs_only_at(old db.terms, (whose.person, whose.year))

  if group == saved.group and reduction == saved.reduction { return }
  changed = Terms { group, reduction, revision: saved.revision + 1 }
  db.terms.put((whose.person, whose.year), Private(whose.person, changed))
}
