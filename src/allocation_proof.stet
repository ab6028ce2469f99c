// What allocation.stet claims, and why no allocation beats its own. None of this runs.
part of allocation

// ## The rules, from the brief

// Hours go only to ticked subjects, each hour is used at most once, and no subject is overfilled.
spec fn obeys_rules(problem: Problem, placed: [List<Int>]) -> Bool {
  follows_ticks(problem, placed)
    and (every course in 0..placed.size { placed[course].sum() <= problem.courses[course].hours })
    and (every subject, need in problem.needs { hours_in(placed, subject) <= need })
}

spec fn follows_ticks(problem: Problem, placed: [List<Int>]) -> Bool {
  placed.size == problem.courses.size and every course, row in placed {
    row.size == problem.needs.size and every subject, hours in row {
      hours == 0 or (hours > 0 and problem.courses[course].subjects.has(subject))
    }
  }
}

spec fn shows_what_is_missing(problem: Problem, allocation: Allocation) -> Bool {
  allocation.missing.size == problem.needs.size and every subject, missing in allocation.missing {
    0 <= missing and hours_in(allocation.placed, subject) + missing == problem.needs[subject]
  }
}

pub spec fn hours_in(placed: [List<Int>], subject: Int) -> Int {
  placed.sum(row => row.get(subject) else 0)
}

pub spec fn hours_filled(placed: [List<Int>]) -> Int { placed.sum(row => row.sum()) }

// ## What the search keeps true
// A group of subjects is a list that has true for each of them.

spec fn is_sound(problem: Problem, allocation: Allocation) -> Bool {
  follows_ticks(problem, allocation.placed) and shows_what_is_missing(problem, allocation)
}

spec fn are_full(allocation: Allocation, group: [Bool]) -> Bool {
  group.size == allocation.missing.size and every subject in 0..group.size {
    if group[subject] { allocation.missing[subject] == 0 }
  }
}

spec fn untried(tried: [Bool]) -> Int { tried.count(is_tried => not is_tried) }

spec fn has_grown(before: [Bool], after: [Bool]) -> Bool {
  before.size == after.size
    and untried(after) <= untried(before)
    and every subject in 0..before.size {
      if before[subject] { after[subject] }
    }
}

// The course can't count toward anything outside the group.
spec fn is_confined(problem: Problem, course: Int, group: [Bool]) -> Bool {
  every subject in 0..group.size {
    if problem.allows(course, subject) { group[subject] }
  }
}

// None of the subject's hours can leave the group.
spec fn is_stuck(problem: Problem, allocation: Allocation, subject: Int, group: [Bool]) -> Bool {
  every course, row in allocation.placed {
    if (row.get(subject) else 0) > 0 { is_confined(problem, course, group) }
  }
}

spec fn new_ones_are_stuck(
  problem: Problem,
  allocation: Allocation,
  before: [Bool],
  after: [Bool],
) -> Bool {
  before.size == after.size and every subject in 0..after.size {
    if after[subject] and not before[subject] { is_stuck(problem, allocation, subject, after) }
  }
}

// The group is full of hours that can't count anywhere else.
spec fn is_bottleneck(problem: Problem, allocation: Allocation, group: [Bool]) -> Bool {
  are_full(allocation, group) and every subject in 0..group.size {
    if group[subject] { is_stuck(problem, allocation, subject, group) }
  }
}

// Each course has as many hours placed as before, and the group's subjects weren't touched.
spec fn only_moved(problem: Problem, before: Allocation, after: Allocation, group: [Bool]) -> Bool {
  is_sound(problem, before)
    and is_sound(problem, after)
    and are_full(after, group)
    and every course in 0..problem.courses.size {
      after.placed[course].sum() == before.placed[course].sum() and every subject in 0..group.size {
        if group[subject] {
          after.placed[course][subject] == before.placed[course][subject]
        }
      }
    }
}

// Each of the first `done` courses is used up, or else can only count inside a bottleneck.
spec fn is_best_so_far(problem: Problem, allocation: Allocation, group: [Bool], done: Int) -> Bool {
  is_sound(problem, allocation)
    and is_bottleneck(problem, allocation, group)
    and every course, offer in problem.courses {
      used = allocation.placed[course].sum()
      if course >= done {
        used == 0
      } else {
        used == offer.hours or (used < offer.hours and is_confined(problem, course, group))
      }
    }
}

// ## Why that's the best
// Split the hours into those inside the bottleneck and those outside it. Nothing can put more
// inside, since it's full. Nor can any course give more outside, since one that can count there at
// all already has every hour there.

spec fn hours_if_in(group: [Bool], row: [Int], subject: Int) -> Int {
  if group.get(subject) == true { row.get(subject) else 0 } else { 0 }
}

spec fn inside(group: [Bool], row: [Int]) -> Int {
  range_list(0, group.size).sum(subject => hours_if_in(group, row, subject))
}

spec fn outside(group: [Bool], row: [Int]) -> Int { row.sum() - inside(group, row) }

spec fn total_if_in(group: [Bool], placed: [List<Int>], subject: Int) -> Int {
  if group.get(subject) == true { hours_in(placed, subject) } else { 0 }
}

proof fn nothing_fills_more(problem: Problem, best: Allocation, group: [Bool], other: [List<Int>]) {
  require is_best_so_far(problem, best, group, problem.courses.size)
  require obeys_rules(problem, other)
  claim hours_filled(other) <= hours_filled(best.placed)

  splits(group, other)
  splits(group, best.placed)
  sum_le(
    range_list(0, group.size),
    subject => total_if_in(group, other, subject),
    subject => total_if_in(group, best.placed, subject),
  )

  prove every course in 0..other.size {
    outside(group, other[course]) <= outside(group, best.placed[course])
  } by {
    bounds_inside(group, other[course])
    bounds_inside(group, best.placed[course])
  }

  less_outside(group, other, best.placed)
}

// The hours inside a group can be added up by subject, and the rest by course.
proof fn splits(group: [Bool], placed: [List<Int>]) {
  claim hours_filled(placed)
    == range_list(0, group.size).sum(subject => total_if_in(group, placed, subject))
      + placed.sum(row => outside(group, row))

  sum_by_rows_or_columns(
    placed,
    range_list(0, group.size),
    (row, subject) => hours_if_in(group, row, subject),
    row => inside(group, row),
    subject => total_if_in(group, placed, subject),
  )
}

proof fn bounds_inside(group: [Bool], row: [Int]) {
  require row.size == group.size and every hours in row { hours >= 0 }
  claim inside(group, row) >= 0
  claim if every subject, hours in row { hours == 0 or not group[subject] } {
    inside(group, row) == 0
  }

  claim if every subject, hours in row { hours == 0 or group[subject] } {
    inside(group, row) == row.sum()
  }
}

proof fn less_outside(group: [Bool], less: [List<Int>], more: [List<Int>]) {
  require less.size == more.size
  require every course in 0..less.size {
    outside(group, less[course]) <= outside(group, more[course])
  }

  claim less.sum(row => outside(group, row)) <= more.sum(row => outside(group, row))
}
