// What standing.stet claims, and why its totals agree. None of this runs.
part of standing

// ## The rules, from the brief

// Whether the brief allows these courses' hours to be placed this way.
spec fn is_allowed(subjects: [Subject], courses: [ShownCourse], placed: [List<Int>]) -> Bool {
  each_may_give(subjects, courses, placed)
    and every s, subject in subjects { allocation.hours_in(placed, s) <= subject.hours }
}

spec fn each_may_give(subjects: [Subject], courses: [ShownCourse], placed: [List<Int>]) -> Bool {
  placed.size == courses.size and every c, row in placed { may_give(subjects, courses[c], row) }
}

// A course gives no more hours than it has, and only to subjects that it was accepted for.
spec fn may_give(subjects: [Subject], course: ShownCourse, row: [Int]) -> Bool {
  row.size == subjects.size and row.sum() <= course.details.hours and every s, hours in row {
    hours == 0 or (hours > 0 and course.status is :accepted(ticks) and ticks.has(subjects[s].id))
  }
}

pub spec fn Standing.listed(self) -> [ShownCourse] { @courses.map(line => line.course) }
spec fn Standing.placing(self) -> [List<Int>] { @courses.map(line => line.placed) }

// The hours that it shows are placed as the brief allows, what it shows as missing is what they
// leave, and no other placing leaves less.
pub spec fn Standing.is_best_for(self, subjects: [Subject]) -> Bool {
  is_allowed(subjects, @listed(), @placing())
    and @totals.missing
      == subjects.sum(subject => subject.hours) - allocation.hours_filled(@placing())
    and every other: List<List<Int>> {
      if is_allowed(subjects, @listed(), other) {
        allocation.hours_filled(other) <= allocation.hours_filled(@placing())
      }
    }
}

spec fn accepted_hours(course: ShownCourse) -> Int {
  if course.status is :accepted(_) { course.details.hours } else { 0 }
}

spec fn waiting_hours(course: ShownCourse) -> Int {
  if course.status is :waiting { course.details.hours } else { 0 }
}

// What was handed in and what was decided, with nothing about when.
spec fn substance(course: ShownCourse) -> (Details, Status) { (course.details, course.status) }

pub spec fn has_no_repeats(courses: [ShownCourse]) -> Bool {
  courses.all_distinct(it => (it.details.finished, it.details.title))
}

// ## Why the totals agree

proof fn fills_each_subject(subjects: [Subject], placed: [List<Int>], missing: [Int]) {
  require every row in placed { row.size == subjects.size }
  require missing.size == subjects.size and every s, subject in subjects {
    missing[s] == subject.hours - allocation.hours_in(placed, s)
  }

  claim allocation.hours_filled(placed) + missing.sum() == subjects.sum(subject => subject.hours)

  sum_by_rows_or_columns(
    placed,
    range_list(0, subjects.size),
    (row, s) => row.get(s) else 0,
    row => row.sum(),
    s => allocation.hours_in(placed, s),
  )
}

proof fn uses_accepted_hours(subjects: [Subject], courses: [ShownCourse], placed: [List<Int>]) {
  require is_allowed(subjects, courses, placed)
  claim 0 <= allocation.hours_filled(placed) <= courses.sum(accepted_hours)
}

proof fn sums_by_status(courses: [ShownCourse]) {
  claim courses.filter(it => it.status is :accepted(_)).sum(it => it.details.hours)
    == courses.sum(accepted_hours)
  claim courses.filter(it => it.status is :waiting).sum(it => it.details.hours)
    == courses.sum(waiting_hours)
}

// ## Why the order never matters
// With no repeats there's only one sorted order, and the search sees nothing else.

spec fn is_older(a: Details, b: Details) -> Bool {
  a.finished < b.finished or (a.finished == b.finished and a.title < b.title)
}

spec fn is_oldest_first(courses: [ShownCourse]) -> Bool {
  courses.sorted((a, b) => is_older(a.details, b.details))
}

proof fn sorts_alike(one: [ShownCourse], other: [ShownCourse], a: [ShownCourse], b: [ShownCourse]) {
  require is_permutation(one.map(substance), other.map(substance)) and has_no_repeats(one)
  require is_permutation(a, one) and is_oldest_first(a)
  require is_permutation(b, other) and is_oldest_first(b)
  claim identical(a.map(substance), b.map(substance))

  permutation_sorted(b.map(substance), a.map(substance), (x, y) => is_older(x.0, y.0))
}

proof fn poses_the_same_problem(subjects: [Subject], a: [ShownCourse], b: [ShownCourse]) {
  require identical(a.map(substance), b.map(substance))
  claim identical(as_problem(subjects, a), as_problem(subjects, b))
  claim a.sum(accepted_hours) == b.sum(accepted_hours)
  claim a.sum(waiting_hours) == b.sum(waiting_hours)
}

// ## Why more courses never hurt
// Each accepted course could keep the hours that it had, and the best placing is no worse than
// that.

// The hours of each course in `after`, if it keeps those that it had in `before`.
spec fn carried(
  subjects: [Subject],
  before: [ShownCourse],
  placed: [List<Int>],
  after: [ShownCourse],
) -> [List<Int>] {
  first = after.first() else return []
  if before.find_where(it => identical(it, first)) is some(c) and c < placed.size {
    [placed[c]] + carried(subjects, before.without(c), placed.without(c), after[1..])
  } else {
    [subjects.map(_ => 0)] + carried(subjects, before, placed, after[1..])
  }
}

proof fn carries_every_hour(
  subjects: [Subject],
  before: [ShownCourse],
  placed: [List<Int>],
  after: [ShownCourse],
) {
  require each_may_give(subjects, before, placed)
  require every course in before {
    if course.status is :accepted(_) { before.count_of(course) <= after.count_of(course) }
  }

  spec kept = carried(subjects, before, placed, after)
  claim each_may_give(subjects, after, kept)
  claim allocation.hours_filled(kept) == allocation.hours_filled(placed)
  claim every s in 0..subjects.size {
    allocation.hours_in(kept, s) == allocation.hours_in(placed, s)
  }

  if after.first() is some(first) {
    if before.find_where(it => identical(it, first)) is some(c) {
      carries_every_hour(subjects, before.without(c), placed.without(c), after[1..])
    } else {
      carries_every_hour(subjects, before, placed, after[1..])
    }
  }
}

proof fn is_no_worse_than(subjects: [Subject], courses: [ShownCourse], other: List<List<Int>>) {
  require is_allowed(subjects, Standing(subjects, courses).listed(), other)
  claim allocation.hours_filled(other) <= Standing(subjects, courses).totals.counted
}
