// People's records, as each screen needs them.
import server/backend { Now, User }
import ./access
import ./account
import ./courses { ShownCourse }
import ./standing { Standing }
import ./state { State }
import ./subjects { Year }

// `openings` has, for each subject, the hours that a new course in it could add.
pub data Record { name: Text, year: Year, standing: Standing, openings: List<Int> }

// With no `person`, it's the user's own.
export query of_year(user: User, db: State, now: Now, person: Text?, year: Year?) -> Record {
  (owner, shown) = (person else user.id, year else subjects.year_of(now))
  (required, taken) = (db.required_in(shown).subjects, courses_of(db, user, owner, shown))
  Record {
    name: account.name_of(db, owner),
    year: shown,
    standing: Standing(required, taken),
    openings: standing.openings(required, taken),
  }
}

// These are from every year, since December's course may well be returned in January.
export query returned(user: User, db: State) -> List<ShownCourse> {
  access.own_returned_courses(db, user).map(found => ShownCourse(found))
}

pub fn courses_of(db: State, user: User, owner: Str, year: Int) -> List<ShownCourse> {
  access.courses_of(db, user, owner, year).map(found => ShownCourse(found))
}
