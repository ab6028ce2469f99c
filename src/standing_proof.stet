// What standing.stet claims, and why its totals agree. None of this runs.
part of standing

// ## The rules, from the brief

// Whether the brief allows these courses' hours to be placed this way.
spec fn is_allowed(subjects: [Subject], courses: [ShownCourse], placed: [List<Int>]) -> Bool {
  placed.size == courses.size
    and (every c, row in placed {
      row.size == subjects.size
        and row.sum() <= courses[c].details.hours
        and every s, hours in row {
          hours == 0
            or (hours > 0 and courses[c].status is :accepted(ticks) and ticks.has(subjects[s].id))
        }
    })
    and every s, subject in subjects { allocation.hours_in(placed, s) <= subject.hours }
}

spec fn Standing.listed(self) -> [ShownCourse] { @courses.map(line => line.course) }
spec fn Standing.placing(self) -> [List<Int>] { @courses.map(line => line.placed) }

spec fn accepted_hours(course: ShownCourse) -> Int {
  if course.status is :accepted(_) { course.details.hours } else { 0 }
}

spec fn waiting_hours(course: ShownCourse) -> Int {
  if course.status is :waiting { course.details.hours } else { 0 }
}

// ## Why the totals agree

proof fn fills_each_subject(subjects: [Subject], placed: [List<Int>], missing: [Int]) {
  require every row in placed { row.size == subjects.size }
  require missing.size == subjects.size and every s, subject in subjects {
    missing[s] == subject.hours - allocation.hours_in(placed, s)
  }

  claim allocation.hours_filled(placed) + missing.sum() == subjects.sum(subject => subject.hours)

  sum_by_rows_or_columns(
    placed,
    range_list(0, subjects.size),
    (row, s) => row.get(s) else 0,
    row => row.sum(),
    s => allocation.hours_in(placed, s),
  )
}

proof fn uses_accepted_hours(subjects: [Subject], courses: [ShownCourse], placed: [List<Int>]) {
  require is_allowed(subjects, courses, placed)
  claim 0 <= allocation.hours_filled(placed) <= courses.sum(accepted_hours)

  prove every c, row in placed { 0 <= row.sum() <= accepted_hours(courses[c]) }
}

proof fn sums_by_status(courses: [ShownCourse]) {
  claim courses.filter(it => it.status is :accepted(_)).sum(it => it.details.hours)
    == courses.sum(accepted_hours)
  claim courses.filter(it => it.status is :waiting).sum(it => it.details.hours)
    == courses.sum(waiting_hours)
}
