// Where one person stands in one year. It's worked out afresh from their courses whenever it's
// asked for, so there's no saved allocation to fall out of date.
import ./allocation { Offer, Problem }
import ./courses { ShownCourse }
import ./subjects { Subject }

pub data SubjectLine { key id: Int, name: Text, required: Int, missing: Int }

// `placed` has the hours that it gives to each of the year's subjects, in their order.
pub data CourseLine { course: ShownCourse, placed: List<Int> }

// `spare` hours were accepted but fit nowhere, and `waiting` ones haven't been checked.
pub data Totals { required: Int, counted: Int, missing: Int, spare: Int, waiting: Int }

pub data Standing { subjects: List<SubjectLine>, courses: List<CourseLine>, totals: Totals }

// Whether the brief allows these courses' hours to be placed this way.
spec fn is_allowed(subjects: [Subject], courses: [ShownCourse], placed: [List<Int>]) -> Bool {
  placed.size == courses.size
    and (every c, row in placed {
      row.size == subjects.size
        and row.sum() <= courses[c].details.hours
        and every s, hours in row {
          hours == 0
            or (hours > 0 and courses[c].status is :accepted(ticks) and ticks.has(subjects[s].id))
        }
    })
    and every s, subject in subjects { allocation.hours_in(placed, s) <= subject.hours }
}

fn place_hours(subjects: [Subject], courses: [ShownCourse]) -> allocation.Allocation {
  claim is_allowed(subjects, courses, result.placed)
  claim every other: List<List<Int>> {
    if is_allowed(subjects, courses, other) {
      allocation.hours_filled(other) <= allocation.hours_filled(result.placed)
    }
  }

  claim result.missing.size == subjects.size and every s, subject in subjects {
    result.missing[s] == subject.hours - allocation.hours_in(result.placed, s)
  }

  allocation.allocate(as_problem(subjects, courses))
}

fn as_problem(subjects: [Subject], courses: [ShownCourse]) -> Problem {
  Problem {
    needs: subjects.map(subject => Size(subject.hours)),
    courses: courses.map(it => Offer {
      hours: it.details.hours,
      subjects: positions(subjects, it.status.ticks()),
    }),
  }
}

fn positions(subjects: [Subject], ids: [Int]) -> List<Int> {
  claim every s, subject in subjects { result.has(s) == ids.has(subject.id) }

  var found = List<Int>()
  for position, subject in subjects {
    if ids.has(subject.id) { found.push(position) }
  }

  found
}

pub fn Standing.new(subjects: [Subject], unsorted: [ShownCourse]) -> Standing {
  // Nobody has two courses with the same date and title, so their order of arrival is lost here.
  courses = unsorted.sorted_by(it => (it.details.finished, it.details.title[..]))
  found = place_hours(subjects, courses)
  counted = found.placed.sum(row => row.sum())
  Standing {
    subjects: List.filled_by(subjects.size, s => SubjectLine {
      id: subjects[s].id,
      name: subjects[s].name,
      required: subjects[s].hours,
      missing: found.missing[s],
    }),
    courses: List.filled_by(courses.size, c => CourseLine {
      course: courses[c],
      placed: found.placed[c],
    }),
    totals: Totals {
      required: subjects.sum(subject => subject.hours),
      counted,
      missing: found.missing.sum(),
      spare: courses.filter(it => it.status is :accepted(_)).sum(it => it.details.hours) - counted,
      waiting: courses.filter(it => it.status is :waiting).sum(it => it.details.hours),
    },
  }
}

pub fn Standing.placed_by(self, course_id: Str) -> List<Int> {
  @courses.first_where(line => line.course.id == course_id)?.placed
    else panic("that course is in another record")
}

// For each subject, how many hours of a new course in just that subject would count. That can be
// more than it's missing, since hours that are there now may be able to move on.
pub fn openings(subjects: [Subject], courses: [ShownCourse]) -> List<Int> {
  problem = as_problem(subjects, courses)
  List.filled_by(subjects.size, position => {
    var with_more = copy problem
    with_more.courses.push(Offer { hours: subjects[position].hours, subjects: [position] })
    allocation.allocate(with_more).placed[courses.size].sum()
  })
}
