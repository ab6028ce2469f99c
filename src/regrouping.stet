// Puts people back in the groups that they were in the year before. An officer is shown a plan, and
// then confirms its moves.
import calls { Seen }
import server/backend { User }
import server/members { Member }
import ./access
import ./account
import ./assigning { Version }
import ./lookalikes
import ./state { State, database }
import ./subjects { Group, Year }
import ./terms { Terms }

pub type Outcome = goes(group: Int) | no_such_group | needs_another_officer

// Someone who was in the group `was_in` the year before, and is in Standard now. `revision` is that
// of this year's terms.
pub data Candidate {
  key id: Text,
  name: Text,
  email: Text,
  was_in: Int,
  revision: Int,
  outcome: Outcome,
}

pub data Plan {
  year: Year,
  groups_before: List<Group>,
  groups: List<Group>,
  people: List<Candidate>,
}

export query plan(user: User, year: Year) -> Plan {
  Plan(database.state(), user, year, database.members().list().items)
}

fn Plan.new(db: State, user: User, year: Year, everyone: [Member]) -> Plan {
  access.check_officer(user)
  (groups_before, groups) = (db.required_in(year - 1).groups, db.required_in(year).groups)

  // Comparing names is slow, so it's done once for each group, and not for each person.
  namesakes = groups_before.map(was => namesake(was, groups))
  var people = List<Candidate>()
  for member in everyone {
    if member.disabled { continue }
    was_in = access.terms_of(db, user, member.id, year - 1).group else continue
    terms = access.terms_of(db, user, member.id, year)
    if terms.group is not none { continue }
    place =
      groups_before.find_where(it => it.id == was_in) else panic("a group that someone is in stays")
    people.push(Candidate {
      id: member.id,
      name: account.name_of(db, member.id),
      email: member.name,
      was_in,
      revision: terms.revision,
      outcome: outcome(namesakes[place], access.may_set_terms(user, member.id)),
    })
  }

  Plan { year, groups_before, groups, people }
}

fn namesake(was: Group, groups: [Group]) -> Int? {
  groups.first_where(it => lookalikes.key(it.name) == lookalikes.key(was.name))?.id
}

// Without such a group, another officer couldn't move them either, so that reason comes first.
fn outcome(group: Int?, may_move: Bool) -> Outcome {
  id = group else return :no_such_group
  if may_move { :goes(id) } else { :needs_another_officer }
}

// Someone whom a plan listed to go to `group`, with the revision that it had for them.
pub data Move { person: Text, revision: Int, group: Int }

// A refusal saves nothing, so this moves all of them or none.
export mutation confirm(user: User, edit db: State, year: Year, seen: Seen<List<Move>>) {
  access.check_officer(user)
  current =
    seen.value.map(it => Move { ..it, revision: terms_to_move(db, user, it.person, year).revision })
  seen.check_unchanged(
    current,
    message: "Nobody was moved, since someone's group or share has changed since you were asked. Try again.",
  )
  for move in current {
    if not db.required_in(year).has_group(move.group) {
      fail calls.invalid("Nobody was moved, since one of those groups has been removed. Try again.")
    }

    // No plan lists such a person, but a caller could.
    saved = terms_to_move(db, user, move.person, year)
    if saved.group is not none {
      fail calls.invalid("Nobody was moved, since one of those people is already in a group.")
    }

    whose = Version { person: move.person, year, revision: move.revision }
    assigning.save(edit db, whose, saved, move.group, saved.reduction)
  }
}

fn terms_to_move(db: State, user: User, person: Str, year: Year) -> Terms {
  if not db.names.has(person) {
    fail calls.not_found(
      "Nobody was moved, since someone's invitation has been removed. Try again."
    )
  }

  access.terms_to_set(db, user, person, year)
}
