// An officer's decisions on the courses that have been handed in.
import calls { Seen }
import fields
import text_search
import time
import extra/data_table { Query, ServerPage }
import extra/text_order
import server/backend { Staff, Tx, User }
import ../share/texts { Reason }
import ./access { Found }
import ./account
import ./blanks
import ./course { Details }
import ./courses { ShownCourse }
import ./lookalikes { looks_blank }
import ./state { State }

pub data Waiting {
  id: Text,
  title: Text,
  provider: Text,
  person: Text,
  finished: time.Date,
  hours: Int,
  may_decide: Bool,
}

pub Waiting is fields.Fields

fn Waiting.new(db: State, user: User, id: Str) -> Waiting {
  found = access.find(db, user, id, :see)
  Details { title, provider, finished, hours, .. } = found.course.details
  person = account.name_of(db, found.owner)
  may_decide = access.refusal(user, found.owner, :decide) is none
  Waiting { id, title, provider, person, finished, hours, may_decide }
}

fn Waiting.has_word(self, word: Str) -> Bool {
  text_search.contains("{@title} {@provider} {@person} {@finished} {@hours}", word)
}

fn Waiting.column_text(self, field: Str) -> Text {
  match field {
    "title" => @title
    "person" => @person
    "hours" => "{@hours}"
    else => "{@finished}"
  }
}

export query queue(user: User, db: State, query: Query) -> ServerPage<Waiting> {
  // One person can hand in thousands of courses, so the reply mustn't grow with their number.
  claim if succeeds { result.rows.size <= 1_000 }

  // For the same reason, this keeps only what it needs to sort them.
  var matching = List<(Text, Text)>()
  (words, order) = (query.search_words(), query.order("finished"))
  for id in access.waiting_ids(db, user) {
    row = Waiting(db, user, id)
    if words.all(word => row.has_word(word)) {
      matching.push((text_order.sort_key(row.column_text(order.field)), id))
    }
  }

  matching.sort()
  if order.is_descending { matching.reverse() }
  page = query.page_of(matching)
  ServerPage {
    rows: page.rows.map(((_, id)) => Waiting(db, user, id)),
    total: page.total,
    query: page.query,
  }
}

export query queue_size(_officer: Staff, db: State) -> Int {
  db.courses.count_by(it => it.waiting, true)
}

// All that a decision rests on: the course, and the id and name of each subject that could be
// ticked. A subject's hours are left out, since they don't change what a tick means.
pub data Checklist { course: ShownCourse, labels: List<Label> }
pub data Label { id: Int, name: Text }

pub fn Checklist.new(db: State, found: Found) -> Checklist {
  subjects = db.required_in(found.course.year()).subjects
  Checklist {
    course: ShownCourse(found),
    labels: subjects.map(it => Label { id: it.id, name: it.name }),
  }
}

spec fn may_decide_on(db: State, user: User, seen: Checklist) -> Bool {
  subjects = db.required_in(seen.course.details.finished.year).subjects
  courses.may_as_seen(db, user, seen.course, :decide)
    and seen.labels.size == subjects.size
    and every s, label in seen.labels {
      label.id == subjects[s].id and label.name == subjects[s].name
    }
}

pub fn find_to_decide(db: State, user: User, seen: Seen<Checklist>) -> Found {
  claim succeeds == may_decide_on(db, user, seen.value)
  claim if succeeds {
    result.id == seen.value.course.id
      and db.owner_of(result.id) == result.owner
      and db.course(result.id) == result.course
  }

  found = access.find(db, user, seen.value.course.id, :decide)
  seen.check_unchanged(Checklist(db, found))
  found
}

// This also changes the subjects of a course that's already accepted.
export mutation accept(
  user: User,
  edit db: State,
  edit tx: Tx,
  seen: Seen<Checklist>,
  ticks: List<Int>,
) {
  // It's refused unless the screen was up to date, and works whenever the ticks are valid too.
  claim succeeds
    == (may_decide_on(old db, user, seen.value)
      and are_valid_ticks(old db, seen.value.course, ticks))

  // What's accepted is what was on the screen, for just the subjects that were ticked.
  claim if succeeds {
    only_decides(old db, db, seen.value.course)
      and db.course(seen.value.course.id)?.status is some(:accepted(saved_ticks))
      and every id: Int { saved_ticks.has(id) == ticks.has(id) }
  }

  var found = find_to_decide(db, user, seen)
  required = db.required_in(found.course.year())
  if ticks.is_empty() { fail calls.invalid("Tick at least one subject.") }
  if not ticks.all(id => required.ids().has(id)) {
    fail calls.invalid("One of those subjects is no longer required. Check the ticks again.")
  }

  ticked = required.subjects.filter(subject => ticks.has(subject.id))

  // Each tick is for one of those subjects, so at least one is left.
  prove any subject in required.subjects { subject.id == ticks[0] }
  prove not ticked.is_empty()
  found.course.status = :accepted(ticked.map(subject => subject.id))
  courses.save(edit db, tx, found, :accepted(ticked.map(subject => Text(subject.name))))
}

export mutation turn_down(
  user: User,
  edit db: State,
  edit tx: Tx,
  seen: Seen<Checklist>,
  reason: Reason,
) {
  claim succeeds == (may_decide_on(old db, user, seen.value) and not looks_blank(reason))
  claim if succeeds {
    only_decides(old db, db, seen.value.course)
      and db.course(seen.value.course.id)?.status == :returned(reason)
  }

  var found = find_to_decide(db, user, seen)
  blanks.check<Reason>(reason, field: "reason")
  found.course.status = :returned(reason)
  courses.save(edit db, tx, found, :returned(reason))
}

spec fn are_valid_ticks(db: State, seen: ShownCourse, ticks: [Int]) -> Bool {
  subjects = db.required_in(seen.details.finished.year).subjects
  not ticks.is_empty() and every id in ticks { subjects.any(subject => subject.id == id) }
}

// The course has the details that were seen and the certificate that it had, and no other has
// changed.
spec fn only_decides(before: State, after: State, seen: ShownCourse) -> Bool {
  after.courses.differs_only_at(before.courses, seen.id)
    and before.course(seen.id) is some(was)
    and after.course(seen.id) is some(now)
    and now.details == seen.details
    and now.certificate == was.certificate
}
