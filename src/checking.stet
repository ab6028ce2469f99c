// An officer's decisions on the courses that have been handed in.
import calls { Seen }
import fields
import time
import server/backend { Staff, User }
import server/private_rows { Private }
import ./access { Found }
import ./account
import ./course { Details, Reason, Status }
import ./courses { ShownCourse }
import ./state { State }

pub data Waiting {
  id: Text,
  title: Text,
  provider: Text,
  person: Text,
  finished: time.Date,
  hours: Int,
  may_decide: Bool,
}

pub Waiting is fields.Fields

export query queue(user: User, db: State) -> List<Waiting> {
  access.waiting_courses(db, user).map(found => {
    Details { title, provider, finished, hours, .. } = found.course.details
    person = account.name_of(db, found.owner)
    may_decide = access.refusal(user, found.owner, :decide) is none
    Waiting { id: found.id, title, provider, person, finished, hours, may_decide }
  })
}

export query queue_size(_officer: Staff, db: State) -> Int {
  db.courses.count_by(it => it.waiting, true)
}

// This also changes the subjects of a course that's already accepted.
export mutation accept(user: User, edit db: State, seen: Seen<ShownCourse>, subjects: List<Int>) {
  found = to_decide(db, user, seen)
  offered = db.required_in(found.course.year()).ids()
  if subjects.is_empty() { fail calls.invalid("Tick at least one subject.") }
  if not subjects.all(id => offered.has(id)) {
    fail calls.invalid("One of those subjects is no longer required. Check the ticks again.")
  }

  decide(edit db, found, :accepted(offered.filter(id => subjects.has(id))))
}

export mutation turn_down(user: User, edit db: State, seen: Seen<ShownCourse>, reason: Reason) {
  found = to_decide(db, user, seen)
  decide(edit db, found, :returned(reason))
}

fn to_decide(db: State, user: User, seen: Seen<ShownCourse>) -> Found {
  found = access.find(db, user, seen.value.id, :decide)
  seen.check_unchanged(ShownCourse(found))
  found
}

fn decide(edit db: State, found: Found, status: Status) {
  var decided = found.course
  decided.status = status
  decided.revision += 1
  db.courses.put(found.id, Private(found.owner, decided))
}
