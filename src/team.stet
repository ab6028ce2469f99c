// Everyone's standing at a glance, for officers.
import fields
import server/backend { Now, User }
import ./access
import ./account
import ./assigning { Version }
import ./records
import ./standing { Standing, Totals }
import ./state { State, database }
import ./subjects { Group, Requirements, Subject, Year }

pub type Progress = short | complete | exempt

// `filled` and `required` have their own hours in each of the year's subjects.
pub data Colleague {
  id: Text,
  name: Text,
  email: Text,
  group: Text,
  share: Int,
  filled: List<Int>,
  required: List<Int>,
  totals: Totals,
  progress: Progress,
  version: Version,
}

pub Colleague is fields.Fields

// `had_groups` says whether the year before has an added group.
pub data Team {
  year: Year,
  subjects: List<Subject>,
  groups: List<Group>,
  had_groups: Bool,
  people: List<Colleague>,
}

export query of_year(user: User, now: Now, year: Year?) -> Team {
  access.check_officer(user)
  (db, shown) = (database.state(), year else subjects.year_of(now))
  Requirements { subjects: listed, groups } = db.required_in(shown)
  had_groups = not db.required_in(shown - 1).groups.is_empty()
  var team = Team { year: shown, subjects: listed, groups, had_groups, people: [] }
  for member in database.members().list().items {
    if member.disabled { continue }
    team.people.push(Colleague(db, user, member.id, member.name, shown))
  }

  team
}

fn Colleague.new(db: State, user: User, id: Str, email: Str, year: Year) -> Colleague {
  claim if succeeds {
    any standing: Standing {
      records.is_standing_of(db, id, year, standing) and result.totals == standing.totals
    }
  }

  claim if succeeds {
    result.required == db.needs_of(id, year).map(subject => Int(subject.hours))
  }

  claim if succeeds {
    (result.progress is :exempt) == result.required.all(hours => hours == 0)
  }

  terms = access.terms_of(db, user, id, year)
  found = Standing(records.needs_of(db, user, id, year), records.courses_of(db, user, id, year))
  prove records.is_standing_of(db, id, year, found)
  Colleague {
    id,
    name: account.name_of(db, id),
    email,
    group: db.required_in(year).group_name(terms.group),
    share: terms.share(),
    filled: found.subjects.map(subject => subject.required - subject.missing),
    required: found.subjects.map(subject => subject.required),
    totals: found.totals,
    progress: progress(found.totals.required, found.totals.missing),
    version: Version { person: id, year, revision: terms.revision },
  }
}

table progress(required: Int, missing: Int) -> Progress {
  0 | _ => :exempt
  _ | 0 => :complete
  _ | _ => :short
}
