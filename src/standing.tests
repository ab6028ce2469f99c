import random
import ./course { Status }
import ./courses { taken }
import ./requirements { ethics, safety, technical, usual }

fn listed(title: Str, hours: Int, status: Status) -> ShownCourse {
  ShownCourse { id: title, revision: 1, details: taken(title, hours), status }
}

test "only accepted courses count, and the rest of their hours are spare" {
  found = Standing(usual().subjects, [
    listed("A", 15, :accepted([safety, ethics])),
    listed("B", 5, :waiting),
    listed("C", 7, :returned("No")),
    listed("D", 2, :accepted([technical])),
  ])
  expect found.totals == Totals { required: 24, counted: 14, missing: 10, spare: 3, waiting: 5 }
  expect found.courses.map(line => line.placed) == [[8, 4, 0], [0, 0, 0], [0, 0, 0], [0, 0, 2]]
}

test "a full subject has an opening if its hours could move on" {
  courses = [listed("A", 8, :accepted([safety, ethics])), listed("B", 12, :accepted([technical]))]
  expect openings(usual().subjects, courses) == [4, 4, 0]
}

type FewHours = Int where 1 <= it <= 9
data Drawn { hours: FewHours, ticks: [Bool; 3] }

fn accepted_courses(drawn: [Drawn]) -> List<ShownCourse> {
  ids = usual().ids()
  List.filled_by(drawn.size, i => {
    listed(
      "Course {i}",
      drawn[i].hours,
      :accepted([0, 1, 2].filter(s => drawn[i].ticks[s]).map(s => ids[s])),
    )
  })
}

test "every hour is in the same place, whatever order the courses came in" (
  drawn: List<Drawn>,
  seed: u64,
) {
  courses = accepted_courses(drawn)
  var shuffled = copy courses, generator = random.new(seed)
  generator.shuffle(edit shuffled)
  expect Standing(usual().subjects, shuffled) == Standing(usual().subjects, courses)
}

test "one more course never leaves more hours missing" (drawn: List<Drawn>, pick: u8) {
  var courses = accepted_courses(drawn)
  if courses.is_empty() { return }
  with_it = Standing(usual().subjects, courses).totals.missing
  _ = courses.remove(pick % courses.size)
  expect with_it <= Standing(usual().subjects, courses).totals.missing
}
