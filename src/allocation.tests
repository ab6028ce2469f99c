fn offer(hours: Size, take subjects: List<Int>) -> Offer { Offer { hours, subjects } }

test "a course is divided among its subjects, and what's left over counts nowhere" {
  found = allocate(Problem { needs: [3, 9, 2], courses: [offer(7, [0, 2])] })
  expect found == Allocation { placed: [[3, 0, 2]], missing: [0, 9, 0] }
}

test "earlier hours move along a chain to make room" {
  courses: List<Offer> = [offer(2, [0, 1]), offer(2, [1, 2]), offer(2, [0])]
  expect allocate(Problem { needs: [2, 2, 2], courses })
    == Allocation { placed: [[0, 2, 0], [0, 0, 2], [2, 0, 0]], missing: [0, 0, 0] }
}

test "earlier hours stay where they are when moving them wouldn't help" {
  courses: List<Offer> = [offer(2, [0, 1]), offer(2, [0, 1]), offer(5, [0])]
  expect allocate(Problem { needs: [2, 2], courses })
    == Allocation { placed: [[2, 0], [0, 2], [0, 0]], missing: [0, 0] }
}

test "there may be no courses, or no subjects" {
  expect allocate(Problem { needs: [4], courses: [] }) == Allocation { placed: [], missing: [4] }
  expect allocate(Problem { needs: [], courses: [offer(3, [0])] })
    == Allocation { placed: [[]], missing: [] }
}

type Few = Int where 0 <= it <= 3
data SmallCourse { hours: Few, ticks: [Bool; 3] }

// Tries every place for every hour.
fn most_by_trying(needs: [Size], courses: [Offer], used: Int = 0) -> Int {
  first = courses.first() else return 0
  var most = most_by_trying(needs, courses[1..])
  for subject in first.subjects {
    if used == first.hours or needs[subject] == 0 { continue }
    var left = needs.map(need => need)
    left[subject] -= 1
    most = max(most, 1 + most_by_trying(left, courses, used: used + 1))
  }

  most
}

test "it fills as many hours as trying everything does, in either order" (
  needs: [Few; 3],
  drawn: [SmallCourse; 4],
) {
  courses = drawn.map(it => offer(it.hours, [0, 1, 2].filter(subject => it.ticks[subject])))
  problem = Problem { needs: needs.map(need => Size(need)), courses }
  most = most_by_trying(problem.needs, courses)
  expect allocate(problem).placed.sum(row => row.sum()) == most
  expect allocate(Problem { ..problem, courses: courses.reversed() }).placed.sum(row => row.sum())
    == most
}
