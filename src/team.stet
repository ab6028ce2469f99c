// Everyone's standing at a glance, for officers.
import fields
import server/backend { Now, User }
import ./access
import ./account
import ./records
import ./standing { Standing, Totals }
import ./state { database }
import ./subjects { Subject, Year }

// `filled` has their hours in each of the year's subjects.
pub data Colleague {
  id: Text,
  name: Text,
  email: Text,
  filled: List<Int>,
  totals: Totals,
  is_complete: Bool,
}

pub Colleague is fields.Fields

pub data Team { year: Year, subjects: List<Subject>, people: List<Colleague> }

export query of_year(user: User, now: Now, year: Year?) -> Team {
  access.check_officer(user)
  (db, shown) = (database.state(), year else subjects.year_of(now))
  var team = Team { year: shown, subjects: db.required_in(shown).subjects, people: [] }
  for member in database.members().list().items {
    if member.disabled { continue }
    needs = records.needs_of(db, user, member.id, shown)
    found = Standing(needs, records.courses_of(db, user, member.id, shown))
    team.people.push(Colleague {
      id: member.id,
      name: account.name_of(db, member.id),
      email: member.name,
      filled: found.subjects.map(subject => subject.required - subject.missing),
      totals: found.totals,
      is_complete: found.totals.missing == 0,
    })
  }

  team
}
