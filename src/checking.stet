// An officer's decisions on the courses that have been handed in.
import calls { Seen }
import fields
import time
import server/backend { Staff, Tx, User }
import ./access { Found }
import ./account
import ./course { Details, Reason, Status }
import ./courses { ShownCourse }
import ./state { State }

pub data Waiting {
  id: Text,
  title: Text,
  provider: Text,
  person: Text,
  finished: time.Date,
  hours: Int,
  may_decide: Bool,
}

pub Waiting is fields.Fields

export query queue(user: User, db: State) -> List<Waiting> {
  access.waiting_courses(db, user).map(found => {
    Details { title, provider, finished, hours, .. } = found.course.details
    person = account.name_of(db, found.owner)
    may_decide = access.refusal(user, found.owner, :decide) is none
    Waiting { id: found.id, title, provider, person, finished, hours, may_decide }
  })
}

export query queue_size(_officer: Staff, db: State) -> Int {
  db.courses.count_by(it => it.waiting, true)
}

// This also changes the subjects of a course that's already accepted.
export mutation accept(
  user: User,
  edit db: State,
  edit tx: Tx,
  seen: Seen<ShownCourse>,
  ticks: List<Int>,
) {
  var found = courses.find_as_seen(db, user, seen, :decide)
  required = db.required_in(found.course.year())
  if ticks.is_empty() { fail calls.invalid("Tick at least one subject.") }
  if not ticks.all(id => required.ids().has(id)) {
    fail calls.invalid("One of those subjects is no longer required. Check the ticks again.")
  }

  ticked = required.subjects.filter(subject => ticks.has(subject.id))
  found.course.status = :accepted(ticked.map(subject => subject.id))
  courses.save(edit db, tx, found, :accepted(ticked.map(subject => Text(subject.name))))
}

export mutation turn_down(
  user: User,
  edit db: State,
  edit tx: Tx,
  seen: Seen<ShownCourse>,
  reason: Reason,
) {
  var found = courses.find_as_seen(db, user, seen, :decide)
  found.course.status = :returned(reason)
  courses.save(edit db, tx, found, :returned(reason))
}
