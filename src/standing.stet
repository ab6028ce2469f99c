// Where one person stands in one year. It's worked out afresh from their courses whenever it's
// asked for, so there's no saved allocation to fall out of date.
// standing_proof.stet defines the words that the claims use.
part standing_proof

import ../share/status { Status }
import ./allocation { Offer, Problem }
import ./course { Details }
import ./courses { ShownCourse }
import ./subjects { Subject }

pub data SubjectLine { key id: Int, name: Text, required: Int, missing: Int }

// `placed` has the hours that it gives to each of the year's subjects, in their order.
pub data CourseLine { course: ShownCourse, placed: List<Int> }

// `spare` hours were accepted but fit nowhere, and `waiting` ones haven't been checked.
pub data Totals { required: Int, counted: Int, missing: Int, spare: Int, waiting: Int }

pub data Standing { subjects: List<SubjectLine>, courses: List<CourseLine>, totals: Totals }

fn place_hours(subjects: [Subject], courses: [ShownCourse]) -> allocation.Allocation {
  claim is_allowed(subjects, courses, result.placed)
  claim every other: List<List<Int>> {
    if is_allowed(subjects, courses, other) {
      allocation.hours_filled(other) <= allocation.hours_filled(result.placed)
    }
  }

  claim result.missing.size == subjects.size and every s, subject in subjects {
    result.missing[s] == subject.hours - allocation.hours_in(result.placed, s)
  }

  allocation.allocate(as_problem(subjects, courses))
}

fn as_problem(subjects: [Subject], courses: [ShownCourse]) -> Problem {
  Problem {
    needs: subjects.map(subject => Size(subject.hours)),
    courses: courses.map(it => Offer {
      hours: it.details.hours,
      subjects: positions(subjects, it.status.ticks()),
    }),
  }
}

fn positions(subjects: [Subject], ids: [Int]) -> List<Int> {
  claim every s, subject in subjects { result.has(s) == ids.has(subject.id) }

  var found = List<Int>()
  for position, subject in subjects {
    if ids.has(subject.id) { found.push(position) }
  }

  found
}

pub fn Standing.new(subjects: [Subject], unsorted: [ShownCourse]) -> Standing {
  // Each course is shown once, oldest first, beside hours that the brief allows it to give.
  claim is_permutation(result.listed(), unsorted) and is_oldest_first(result.listed())
  claim is_allowed(subjects, result.listed(), result.placing())

  // Each subject is shown in the officer's order, and is missing what those hours leave.
  claim result.subjects.size == subjects.size and every s, line in result.subjects {
    line.id == subjects[s].id
      and line.name == subjects[s].name
      and line.required == subjects[s].hours
      and line.missing == line.required - allocation.hours_in(result.placing(), s)
  }

  // The totals add up what's shown, and every accepted hour is either counted or spare.
  claim result.totals.required == subjects.sum(subject => subject.hours)
  claim result.totals.counted == allocation.hours_filled(result.placing())
  claim result.totals.missing == result.subjects.sum(line => line.missing)
  claim result.totals.counted + result.totals.missing == result.totals.required
  claim result.totals.counted + result.totals.spare == unsorted.sum(accepted_hours)
  claim result.totals.waiting == unsorted.sum(waiting_hours)

  // No other way of placing the hours would leave fewer missing.
  claim every other: List<List<Int>> {
    if is_allowed(subjects, result.listed(), other) {
      result.totals.missing <= result.totals.required - allocation.hours_filled(other)
    }
  }

  // Nobody gets credit for more hours than were accepted, or is complete while a subject is short.
  claim 0 <= result.totals.counted <= unsorted.sum(accepted_hours)
  claim (result.totals.missing == 0) == result.subjects.all(line => line.missing == 0)

  // One odd record would otherwise take the whole team's overview with it.
  claim never panics except ["deep recursion"]
  claim terminates

  // Nobody has two courses with the same date and title (rules/repeats.stet), so their order of
  // arrival is lost here.
  courses = unsorted.sorted_by(it => (it.details.finished, it.details.title[..]))
  found = place_hours(subjects, courses)
  proof fills_each_subject(subjects, found.placed, found.missing)
  proof uses_accepted_hours(subjects, courses, found.placed)

  // No sum below can overflow.
  prove every row in found.placed {
    every hours in row { 0 <= hours <= 500 }
  }

  prove every row in found.placed { 0 <= row.sum() <= 500 }
  prove every hours in found.missing { 0 <= hours <= 500 }
  prove every row in found.placed {
    every n in 0..=row.size { 0 <= row[..n].sum() <= 500 * n }
  }

  prove every n in 0..=found.placed.size { 0 <= found.placed[..n].sum(row => row.sum()) <= 500 * n }
  counted = found.placed.sum(row => row.sum())
  shown = Standing {
    subjects: List.filled_by(subjects.size, s => SubjectLine {
      id: subjects[s].id,
      name: subjects[s].name,
      required: subjects[s].hours,
      missing: found.missing[s],
    }),
    courses: List.filled_by(courses.size, c => CourseLine {
      course: courses[c],
      placed: found.placed[c],
    }),
    totals: Totals {
      required: subjects.sum(subject => subject.hours),
      counted,
      missing: found.missing.sum(),
      spare: courses.filter(it => it.status is :accepted(_)).sum(it => it.details.hours) - counted,
      waiting: courses.filter(it => it.status is :waiting).sum(it => it.details.hours),
    },
  }

  prove identical(shown.listed(), courses[..])
  prove identical(shown.placing(), found.placed[..])
  proof permutation_sum(courses, unsorted, accepted_hours)
  proof permutation_sum(courses, unsorted, waiting_hours)
  proof sums_by_status(courses)
  shown
}

// The same courses give the same standing, hour for hour, whatever order they came in. That order
// also decides their ids and revisions, so those may differ too.
pub proof fn order_never_matters(subjects: [Subject], one: [ShownCourse], other: [ShownCourse]) {
  require is_permutation(one.map(substance), other.map(substance))
  require has_no_repeats(one)

  spec a = Standing(subjects, one)
  spec b = Standing(subjects, other)
  claim a.listed().map(substance) == b.listed().map(substance)
  claim a.placing() == b.placing()
  claim a.subjects == b.subjects
  claim a.totals == b.totals

  sorts_alike(one, other, a.listed(), b.listed())
  poses_the_same_problem(subjects, a.listed(), b.listed())
}

// If every course that was accepted still is, no more hours are missing. Any others may have been
// handed in, changed, accepted, returned or withdrawn, and the lists may be in any order.
pub proof fn more_courses_never_hurt(
  subjects: [Subject],
  before: [ShownCourse],
  after: [ShownCourse],
) {
  require every course in before {
    if course.status is :accepted(_) { before.count_of(course) <= after.count_of(course) }
  }

  claim Standing(subjects, after).totals.missing <= Standing(subjects, before).totals.missing

  was = Standing(subjects, before)
  now = Standing(subjects, after)

  carries_every_hour(subjects, was.listed(), was.placing(), now.listed())
  is_no_worse_than(subjects, after, carried(subjects, was.listed(), was.placing(), now.listed()))
}

pub fn Standing.placed_by(self, course_id: Str) -> List<Int> {
  @courses.first_where(line => line.course.id == course_id)?.placed
    else panic("that course is in another record")
}

// For each subject, how many hours of a new course in just that subject would count. That can be
// more than it's missing, since hours that are there now may be able to move on.
pub fn openings(subjects: [Subject], courses: [ShownCourse]) -> List<Int> {
  problem = as_problem(subjects, courses)
  List.filled_by(subjects.size, position => {
    var with_more = copy problem
    with_more.courses.push(Offer { hours: subjects[position].hours, subjects: [position] })
    allocation.allocate(with_more).placed[courses.size].sum()
  })
}
