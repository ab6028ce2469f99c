// People's records, as each screen needs them.
import server/backend { Now, User }
import ../share/terms { Terms }
import ./access
import ./account
import ./assigning { Version }
import ./courses { ShownCourse }
import ./needs { needs_under }
import ./standing { Standing }
import ./state { State }
import ./subjects { Group, Subject, Year }

// `openings` has, for each subject, the hours that a new course in it could add.
pub data Record {
  name: Text,
  year: Year,
  standing: Standing,
  openings: List<Int>,
  terms: Terms,
  group_name: Text,
  groups: List<Group>,
  may_set_terms: Bool,
  version: Version,
}

// With no `person`, it's the user's own.
export query of_year(user: User, db: State, now: Now, person: Text?, year: Year?) -> Record {
  claim if succeeds {
    is_record(db, person else user.id, result.year, result.standing.listed())
  }

  // It's for the year that was asked for, against that person's own hours for it.
  claim if succeeds and year is some(asked) { result.year == asked }
  claim if succeeds {
    result.standing.is_best_for(db.needs_of(person else user.id, result.year))
  }

  claim if succeeds {
    result.terms == db.terms_of(person else user.id, result.year)
  }

  claim before standing.openings(needs, _) {
    needs == db.needs_of(person else user.id, year else subjects.year_of(now))
  }

  (owner, shown) = (person else user.id, year else subjects.year_of(now))
  (required, taken) = (needs_of(db, user, owner, shown), courses_of(db, user, owner, shown))
  terms = access.terms_of(db, user, owner, shown)
  Record {
    name: account.name_of(db, owner),
    year: shown,
    standing: Standing(required, taken),
    openings: standing.openings(required, taken),
    group_name: db.required_in(shown).group_name(terms.group),
    groups: db.required_in(shown).groups,
    may_set_terms: access.may_set_terms(user, owner),
    version: Version { person: owner, year: shown, revision: terms.revision },
    terms,
  }
}

// These are from every year, since December's course may well be returned in January.
export query returned(user: User, db: State) -> List<ShownCourse> {
  access.own_returned_courses(db, user).map(found => ShownCourse(found))
}

// The year's subjects, each with the hours that this person needs in it.
pub fn needs_of(db: State, user: User, owner: Str, year: Int) -> List<Subject> {
  claim if succeeds { result == db.needs_of(owner, year) }

  needs_under(access.terms_of(db, user, owner, year), db.required_in(year))
}

pub fn courses_of(db: State, user: User, owner: Str, year: Int) -> List<ShownCourse> {
  claim if succeeds { is_record(db, owner, year, result) }

  // `standing.order_never_matters` needs this, and `State.invariants` keeps its condition true.
  claim if succeeds and db.has_no_repeats() { standing.has_no_repeats(result) }

  access.courses_of(db, user, owner, year).map(found => ShownCourse(found))
}

// It's a best placing of that person's courses for the year, against their own hours.
pub spec fn is_standing_of(db: State, owner: Str, year: Int, standing: Standing) -> Bool {
  is_record(db, owner, year, standing.listed()) and standing.is_best_for(db.needs_of(owner, year))
}

// It has each of that person's courses for the year once, as it's saved, and nothing else.
spec fn is_record(db: State, owner: Str, year: Int, listed: [ShownCourse]) -> Bool {
  listed.all_distinct(it => it.id)
    and (every shown in listed {
      db.is_in_record(shown.id, owner, year) and courses.is_current(db, shown)
    })
    and every id: Text {
      if db.is_in_record(id, owner, year) { listed.any(it => it.id == id) }
    }
}
