// Puts people back in the groups that they were in the year before. An officer is shown a plan, and
// then confirms its moves.
import server/backend { User }
import server/members { Member }
import ./access
import ./account
import ./lookalikes
import ./state { State, database }
import ./subjects { Group, Year }

pub type Outcome = goes(group: Int) | no_such_group | needs_another_officer

// Someone who was in the group `was_in` the year before, and is in Standard now. `revision` is that
// of this year's terms.
pub data Candidate {
  key id: Text,
  name: Text,
  email: Text,
  was_in: Int,
  revision: Int,
  outcome: Outcome,
}

pub data Plan {
  year: Year,
  groups_before: List<Group>,
  groups: List<Group>,
  people: List<Candidate>,
}

export query plan(user: User, year: Year) -> Plan {
  Plan(database.state(), user, year, database.members().list().items)
}

fn Plan.new(db: State, user: User, year: Year, everyone: [Member]) -> Plan {
  access.check_officer(user)
  (groups_before, groups) = (db.required_in(year - 1).groups, db.required_in(year).groups)

  // Comparing names is slow, so it's done once for each group, and not for each person.
  namesakes = groups_before.map(was => namesake(was, groups))
  var people = List<Candidate>()
  for member in everyone {
    if member.disabled { continue }
    was_in = access.terms_of(db, user, member.id, year - 1).group else continue
    terms = access.terms_of(db, user, member.id, year)
    if terms.group is not none { continue }
    place =
      groups_before.find_where(it => it.id == was_in) else panic("a group that someone is in stays")
    people.push(Candidate {
      id: member.id,
      name: account.name_of(db, member.id),
      email: member.name,
      was_in,
      revision: terms.revision,
      outcome: outcome(namesakes[place], access.may_set_terms(user, member.id)),
    })
  }

  Plan { year, groups_before, groups, people }
}

fn namesake(was: Group, groups: [Group]) -> Int? {
  groups.first_where(it => lookalikes.key(it.name) == lookalikes.key(was.name))?.id
}

// Without such a group, another officer couldn't move them either, so that reason comes first.
fn outcome(group: Int?, may_move: Bool) -> Outcome {
  id = group else return :no_such_group
  if may_move { :goes(id) } else { :needs_another_officer }
}
