// Handing a course in, looking at it, changing it and withdrawing it.
import calls { Edit, Seen }
import time
import server/backend { Tx, User }
import server/members { Members }
import server/private_rows { Private }
import ../share/status { Status }
import ../share/texts { Title }
import ./access { Found }
import ./account
import ./blanks
import ./checking { Checklist }
import ./course { Act, Course, Details, Event }
import ./lookalikes
import ./records
import ./standing { Standing }
import ./state { State, database }
import ./subjects { Subject }

// A course as someone saw it. Their screen may be out of date, so a decision passes this back in
// place of an id, and is refused if the course has changed since.
pub data ShownCourse {
  key id: Text,
  revision: Int,
  details: Details,
  certificate_name: Text? = none,
  status: Status,
}

pub fn ShownCourse.new(found: Found) -> ShownCourse {
  Course { details, certificate, status, revision, .. } = found.course
  ShownCourse { id: found.id, revision, details, certificate_name: certificate?.name, status }
}

// Whether that's how the course is saved now.
pub spec fn is_current(db: State, shown: ShownCourse) -> Bool {
  db.course(shown.id) is some(saved)
    and saved.revision == shown.revision
    and saved.details == shown.details
    and saved.certificate?.name == shown.certificate_name
    and saved.status == shown.status
}

pub spec fn may_as_seen(db: State, user: User, seen: ShownCourse, action: access.Action) -> Bool {
  is_current(db, seen) and db.owner_of(seen.id) is some(owner) and access.may(user, owner, action)
}

pub fn find_to_change(db: State, user: User, seen: Seen<ShownCourse>) -> Found {
  claim succeeds == may_as_seen(db, user, seen.value, :change)
  claim if succeeds {
    result.id == seen.value.id
      and db.owner_of(result.id) == result.owner
      and db.course(result.id) == result.course
  }

  found = access.find(db, user, seen.value.id, :change)
  seen.check_unchanged(ShownCourse(found))
  found
}

// `subjects` are those of the course's year, with the hours that its owner needs. `placed` has the
// hours that it gives to each.
pub data CoursePage {
  course: ShownCourse,
  owner_id: Text,
  owner_name: Text,
  owner_email: Text,
  subjects: List<Subject>,
  placed: List<Int>,
  history: List<Event>,
  may_change: Bool,
  may_decide: Bool,
  needs_another_officer: Bool,
  checklist: Checklist,
}

export query one(user: User, id: Text) -> CoursePage {
  CoursePage(database.state(), database.members(), user, id)
}

fn CoursePage.new(db: State, everyone: Members, user: User, id: Str) -> CoursePage {
  // Only the owner and officers get it, and the address that it gives for its owner is theirs.
  claim if succeeds {
    db.owner_of(id) is some(owner)
      and access.may(user, owner, :see)
      and everyone.get(owner)?.name == result.owner_email
  }

  claim before Standing.new(needs, _) {
    db.owner_of(id) is some(owner)
      and db.course(id) is some(saved)
      and needs == db.needs_of(owner, saved.details.finished.year)
  }

  found = access.find(db, user, id, :see)
  subjects = records.needs_of(db, user, found.owner, found.course.year())
  taken = records.courses_of(db, user, found.owner, found.course.year())
  CoursePage {
    course: ShownCourse(found),
    owner_id: found.owner,
    owner_name: account.name_of(db, found.owner),
    owner_email: account.email_of(everyone, found.owner),
    placed: Standing(subjects, taken).placed_by(id),
    subjects,
    history: found.course.history,
    may_change: access.refusal(user, found.owner, :change) is none,
    may_decide: access.refusal(user, found.owner, :decide) is none,
    needs_another_officer: access.needs_another_officer(user, found.owner),
    checklist: Checklist(db, found),
  }
}

export mutation hand_in(user: User, edit db: State, edit tx: Tx, details: Details) -> Text {
  claim if succeeds {
    (old db).course(result) is none
      and db.owner_of(result) == user.id
      and db.course(result)?.details == details
      and db.courses.differs_only_at(old db.courses, result)
  }

  id = tx.new_id()
  if db.courses.has(id) { panic("a new id is never in use") }
  blanks.check<Title>(details.title, field: "title")
  check_finished(details, tx.now)
  check_fits_record(db, user, id, details)
  save(
    edit db,
    tx,
    Found { id, owner: user.id, course: Course { details } },
    :handed_in(details.hours),
  )
  id
}

export mutation change(
  user: User,
  edit db: State,
  edit tx: Tx,
  id: Text,
  typed: Edit<Details>,
) -> Details {
  claim if succeeds {
    db.course(id)?.details == result and db.courses.differs_only_at(old db.courses, id)
  }

  found = access.find(db, user, id, :change)
  saved = found.course
  details = typed.over(saved.details)

  // Saving the form as it was costs no acceptance, though it does hand a returned course in again.
  if details == saved.details and saved.status is not :returned(_) { return details }

  if details.title != saved.details.title { blanks.check<Title>(details.title, field: "title") }
  check_finished(details, tx.now)
  check_fits_record(db, user, id, details)
  changed = Found { ..found, course: Course { ..saved, details, status: :waiting } }
  save(edit db, tx, changed, :changed(saved.details.hours, details.hours))
  details
}

export mutation withdraw(user: User, edit db: State, seen: Seen<ShownCourse>) {
  claim succeeds == may_as_seen(old db, user, seen.value, :change)
  claim if succeeds {
    db.course(seen.value.id) is none and db.courses.differs_only_at(old db.courses, seen.value.id)
  }

  found = find_to_change(db, user, seen)
  db.courses.remove(found.id)
}

// Every change to a course is saved here, so that each is in its history.
pub fn save(edit db: State, tx: Tx, found: Found, take act: Act) {
  claim db.courses.differs_only_at(old db.courses, found.id)
  claim db.owner_of(found.id) == found.owner
  claim db.course(found.id) is some(saved)
    and saved.details == found.course.details
    and saved.certificate == found.course.certificate
    and saved.status == found.course.status
    and saved.revision == found.course.revision + 1
    and state.adds_one_line(found.course.history, saved.history, tx.members.get(tx.user_id)?.name)

  var logged = found.course
  logged.log(Event {
    at: tx.now,
    name: account.name_of(db, tx.user_id),
    email: account.email_of(tx.members, tx.user_id),
    act,
  })

  db.courses.put(found.id, Private(found.owner, logged))
}

// The server doesn't know the person's time zone, and the earliest is 14 hours ahead of UTC.
fn check_finished(details: Details, now: Moment) {
  if details.finished > time.date(now + 14h) {
    fail calls.invalid("That's in the future. Hand it in once you've finished.", field: "finished")
  }
}

// This keeps one record from slowing the server for everyone.
const most_in_a_year = 500

fn check_fits_record(db: State, user: User, id: Str, details: Details) {
  claim every other_id: Text {
    if succeeds
        and other_id != id
        and db.owner_of(other_id) == user.id
        and db.course(other_id) is some(other) {
      not state.is_repeat(other.details, details)
    }
  }

  others = access.courses_of(db, user, user.id, details.finished.year).filter(it => it.id != id)
  if others.size >= most_in_a_year {
    fail calls.invalid("A record can hold up to {most_in_a_year} courses a year.")
  }

  // A course that was handed in twice would have each of its hours counted twice.
  title_key = lookalikes.key(details.title)
  if others.any(other => is_same_course(other.course.details, details.finished, title_key)) {
    fail calls.invalid("You've already handed in that course for that day.", field: "title")
  }
}

fn is_same_course(other: Details, finished: time.Date, title_key: Str) -> Bool {
  other.finished == finished and lookalikes.key(other.title) == title_key
}
