// Puts people back in the groups that they were in the year before. An officer is shown a plan, and
// then confirms its moves.
import calls { Seen }
import server/backend { User }
import server/members { Member }
import ../share/terms { Terms }
import ./access
import ./account
import ./assigning { Version }
import ./lookalikes
import ./roles { Role }
import ./state { State, database }
import ./subjects { Group, Year }

pub type Outcome = goes(group: Int) | no_such_group | needs_another_officer

// Someone who was in the group `was_in` the year before, and is in Standard now. `revision` is that
// of this year's terms.
pub data Candidate {
  key id: Text,
  name: Text,
  email: Text,
  was_in: Int,
  revision: Int,
  outcome: Outcome,
}

pub data Plan {
  year: Year,
  groups_before: List<Group>,
  groups: List<Group>,
  people: List<Candidate>,
}

export query plan(user: User, year: Year) -> Plan {
  Plan(database.state(), user, year, database.members().list().items)
}

// They were in an added group the year before, and are in Standard now.
spec fn is_for(db: State, person: Str, year: Int) -> Bool {
  db.terms_of(person, year - 1).group is not none and db.terms_of(person, year).group is none
}

// That group of this year's has the name of the one that they were in the year before.
spec fn has_old_name(db: State, person: Str, year: Int, group: Group) -> Bool {
  db.terms_of(person, year - 1).group is some(id)
    and db.required_in(year - 1).group(id) is some(was)
    and lookalikes.key(was.name) == lookalikes.key(group.name)
}

spec fn is_right(db: State, user: User, year: Int, line: Candidate) -> Bool {
  groups = db.required_in(year).groups
  line.was_in == db.terms_of(line.id, year - 1).group
    and line.revision == db.terms_of(line.id, year).revision
    and match line.outcome {
      :goes(id) =>
        line.id != user.id and groups.any(it => it.id == id and has_old_name(db, line.id, year, it))
      :needs_another_officer =>
        line.id == user.id and groups.any(it => has_old_name(db, line.id, year, it))
      :no_such_group => not groups.any(it => has_old_name(db, line.id, year, it))
    }
}

fn Plan.new(db: State, user: User, year: Year, everyone: [Member]) -> Plan {
  claim succeeds
    == (user.role >= Role.officer.rank() and every member in everyone {
      member.disabled or member.id == user.id or db.names.row(member.id) is not none
    })

  // It names just those whom it's for, and says rightly where each would go, or why they'd stay.
  claim if succeeds {
    result.people.map(it => it.id)
      == everyone.filter(it => not it.disabled and is_for(db, it.id, year)).map(it => it.id)
  }

  claim if succeeds {
    result.year == year and result.people.all(it => is_right(db, user, year, it))
  }

  claim if succeeds {
    result.groups == db.required_in(year).groups
      and result.groups_before == db.required_in(year - 1).groups
  }

  access.check_officer(user)
  (groups_before, groups) = (db.required_in(year - 1).groups, db.required_in(year).groups)

  // Comparing names is slow, so it's done once for each group, and not for each person.
  namesakes = groups_before.map(was => namesake(was, groups))
  var people = List<Candidate>()
  for member in everyone {
    if member.disabled { continue }
    was_in = access.terms_of(db, user, member.id, year - 1).group else continue
    terms = access.terms_of(db, user, member.id, year)
    if terms.group is not none { continue }
    place =
      groups_before.find_where(it => it.id == was_in) else panic("a group that someone is in stays")
    people.push(Candidate {
      id: member.id,
      name: account.name_of(db, member.id),
      email: member.name,
      was_in,
      revision: terms.revision,
      outcome: outcome(namesakes[place], access.may_set_terms(user, member.id)),
    })
  }

  Plan { year, groups_before, groups, people }
}

// An earlier build may have saved two that match, such as "Sınır" and "Sinir", and each keeps its
// own people.
fn namesake(was: Group, groups: [Group]) -> Int? {
  alike = groups.filter(it => lookalikes.key(it.name) == lookalikes.key(was.name))
  closest = alike.first_where(it => lookalikes.saved_key(it.name) == lookalikes.saved_key(was.name))
  closest?.id else alike.first()?.id
}

// Without such a group, another officer couldn't move them either, so that reason comes first.
fn outcome(group: Int?, may_move: Bool) -> Outcome {
  id = group else return :no_such_group
  if may_move { :goes(id) } else { :needs_another_officer }
}

// Someone whom a plan listed to go to `group`, with the revision that it had for them.
pub data Move { person: Text, revision: Int, group: Int }

// The user may set their terms, they're in Standard as they were seen, and the group is still
// there.
spec fn may_as_seen(db: State, user: User, year: Int, move: Move) -> Bool {
  access.may_assign(db, user, move.person)
    and db.terms_of(move.person, year).revision == move.revision
    and db.terms_of(move.person, year).group is none
    and db.required_in(year).groups.any(it => it.id == move.group)
}

// A refusal saves nothing, so this moves all of them or none.
export mutation confirm(user: User, edit db: State, year: Year, seen: Seen<List<Move>>) {
  claim succeeds
    == (user.role >= Role.officer.rank()
      and seen.value.all_distinct(it => it.person)
      and every move in seen.value { may_as_seen(old db, user, year, move) })

  // Each of those who were listed goes to the group that was listed, and nobody else is touched.
  claim if succeeds {
    every move in seen.value { db.terms_of(move.person, year).group == move.group }
  }

  claim every person: Text {
    if succeeds and not seen.value.any(it => it.person == person) {
      db.terms_of(person, year) == (old db).terms_of(person, year)
    }
  }

  // Whatever is sent, nobody leaves an added group, and no share or other year changes.
  claim every person: Text {
    every any_year: Int {
      if succeeds {
        db.terms_of(person, any_year).reduction == (old db).terms_of(person, any_year).reduction
          and if any_year != year or (old db).terms_of(person, any_year).group is not none {
            db.terms_of(person, any_year) == (old db).terms_of(person, any_year)
          }
      }
    }
  }

  claim identical(db.courses, old db.courses) and identical(db.requirements, old db.requirements)

  access.check_officer(user)
  current =
    seen.value.map(it => Move { ..it, revision: terms_to_move(db, user, it.person, year).revision })
  seen.check_unchanged(
    current,
    message: "Nobody was moved, since someone's group or share has changed since you were asked. Try again.",
  )
  for done, move in current {
    invariant every person: Text {
      every any_year: Int {
        if any_year != year or not current[..done].any(it => it.person == person) {
          db.terms.row((person, any_year)) == (old db).terms.row((person, any_year))
        }
      }
    }

    invariant current[..done].all_distinct(it => it.person)
    invariant every earlier in current[..done] {
      may_as_seen(old db, user, year, earlier)
        and assigning.is_moved(old db, db, earlier.person, year, earlier.group)
    }

    if not db.required_in(year).has_group(move.group) {
      fail calls.invalid("Nobody was moved, since one of those groups has been removed. Try again.")
    }

    // No plan lists such a person, but a caller could.
    saved = terms_to_move(db, user, move.person, year)
    if saved.group is not none {
      fail calls.invalid("Nobody was moved, since one of those people is already in a group.")
    }

    whose = Version { person: move.person, year, revision: move.revision }
    assigning.save(edit db, whose, saved, move.group, saved.reduction)
  }
}

fn terms_to_move(db: State, user: User, person: Str, year: Year) -> Terms {
  if not db.names.has(person) {
    fail calls.not_found(
      "Nobody was moved, since someone's invitation has been removed. Try again."
    )
  }

  access.terms_to_set(db, user, person, year)
}
