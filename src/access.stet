// Who may see and do what. Courses and terms are private rows, so exports can only get them from
// here.
import calls
import server/backend { User }
import server/private_rows { Private }
import ../share/terms { Terms }
import ./course { Course }
import ./roles { Role }
import ./state { State }

pub type Action = see | change | decide

// A course, with where it's kept.
pub data Found { id: Text, owner: Text, course: Course }

fn is_officer(user: User) -> Bool { user.role >= Role.officer.rank() }

// Returns none if the user may not see the row.
pub fn open<T: Copy>(user: User, stored: Private<T>) -> T? {
  claim (result is not none) == (stored.owner == user.id or user.role >= Role.officer.rank())

  stored.read(private_rows.read_as(if is_officer(user) { stored.owner } else { user.id }))
}

// Returns why the user may not do this to a course that they can see, or none if they may. Screens
// are sent its answers too, so they offer only what the server would allow.
pub fn refusal(user: User, owner: Str, action: Action) -> Str? {
  course_rules(action, is_owner: owner == user.id, is_officer: is_officer(user))
}

table course_rules(action: Action, is_owner: Bool, is_officer: Bool) -> Str? {
  :see    | _     | _     => none
  :change | true  | _     => none
  :change | false | _     => "Only the person who took a course can change or withdraw it."
  :decide | _     | false => "Only a training officer can check a course."
  :decide | true  | true  => "Another officer has to check your own courses."
  :decide | false | true  => none
}

// Whether the user could check the course, if only it weren't their own.
pub fn needs_another_officer(user: User, owner: Str) -> Bool {
  is_officer(user) and owner == user.id
}

// Who may do what to a course, as NOTES.md puts it.
pub spec fn may(user: User, owner: Str, action: Action) -> Bool {
  match action {
    :see => owner == user.id or user.role >= Role.officer.rank()
    :change => owner == user.id
    :decide => owner != user.id and user.role >= Role.officer.rank()
  }
}

pub fn find(db: State, user: User, id: Str, action: Action) -> Found {
  claim succeeds == (db.owner_of(id) is some(owner) and may(user, owner, action))
  claim if succeeds {
    result.id == id and db.owner_of(id) == result.owner and db.course(id) == result.course
  }

  // A stranger gets the same answer whether or not there's such a course.
  claim if db.owner_of(id) != user.id and user.role < Role.officer.rank() {
    fails e and identical(e, calls.not_found(no_such_course))
  }

  stored = db.courses.get(id) else fail calls.not_found(no_such_course)
  found = open(user, stored) else fail calls.not_found(no_such_course)
  if refusal(user, stored.owner, action) is some(reason) { fail calls.forbidden(reason) }
  Found { id, owner: stored.owner, course: found }
}

const no_such_course = "That course can't be found. It may have been withdrawn."

pub fn courses_of(db: State, user: User, owner: Str, year: Int) -> List<Found> {
  claim succeeds
    == (owner == user.id or (user.role >= Role.officer.rank() and db.names.row(owner) is not none))

  // It has each of that person's courses for the year once, as it's saved, and nothing else.
  claim if succeeds { result.all_distinct(found => found.id) }
  claim if succeeds {
    every found in result {
      db.is_in_record(found.id, owner, year) and db.course(found.id) == found.course
    }
  }

  claim if succeeds {
    every id: Text {
      if db.is_in_record(id, owner, year) { result.any(found => found.id == id) }
    }
  }

  check_record(db, user, owner)
  visible(db, user, db.courses.all_with_key(it => it.record, (owner, year)).keys())
}

fn check_record(db: State, user: User, owner: Str) {
  if not (owner == user.id or (is_officer(user) and db.names.has(owner))) {
    fail calls.not_found("That person's record can't be found.")
  }
}

pub fn terms_of(db: State, user: User, person: Str, year: Int) -> Terms {
  claim succeeds
    == (person == user.id
      or (user.role >= Role.officer.rank() and db.names.row(person) is not none))
  claim if succeeds { result == db.terms_of(person, year) }

  check_record(db, user, person)
  stored = db.terms.get((person, year)) else return Terms {}
  open(user, stored) else panic("terms are saved as their person's")
}

// Whose terms someone may set, as NOTES.md puts it.
pub spec fn may_assign(db: State, user: User, person: Str) -> Bool {
  user.role >= Role.officer.rank() and person != user.id and db.names.row(person) is not none
}

pub fn may_set_terms(user: User, person: Str) -> Bool { is_officer(user) and person != user.id }

pub fn terms_to_set(db: State, user: User, person: Str, year: Int) -> Terms {
  claim succeeds == may_assign(db, user, person)
  claim if succeeds { result == db.terms_of(person, year) }

  check_officer(user)
  if not may_set_terms(user, person) {
    fail calls.forbidden("Another officer has to set your own group and share.")
  }

  terms_of(db, user, person, year)
}

// Returns the id of one of the people in that group, or none if it's empty.
pub fn someone_in(db: State, user: User, year: Int, group: Int) -> Text? {
  check_officer(user)
  found = db.terms.all()
    .keys()
    .first_where(
      key => key.1 == year
        and db.terms.get(key) is some(stored)
        and open(user, stored)?.group == group
    )

  (try found).0
}

pub fn own_returned_courses(db: State, user: User) -> List<Found> {
  visible(db, user, db.courses.all_with_key(it => it.returned, user.id).keys())
}

pub fn waiting_ids(db: State, user: User) -> List<Text> {
  check_officer(user)
  db.courses.all_with_key(it => it.waiting, true).keys()
}

pub fn check_officer(user: User) {
  if not is_officer(user) { fail calls.forbidden("That's only for training officers.") }
}

fn visible(db: State, user: User, ids: [Text]) -> List<Found> {
  ids.filter_map(id => {
    stored = try db.courses.get(id)
    some(Found { id, owner: stored.owner, course: try open(user, stored) })
  })
}
