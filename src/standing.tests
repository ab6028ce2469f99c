import random
import ../share/status { Status }
import ./helpers { ethics, safety, taken, technical, usual }

fn listed(title: Str, hours: Int, status: Status) -> ShownCourse {
  ShownCourse { id: title, revision: 1, details: taken(title, hours), status }
}

test "only accepted courses count, and the rest of their hours are spare" {
  found = Standing(usual().subjects, [
    listed("A", 15, :accepted([safety, ethics])),
    listed("B", 5, :waiting),
    listed("C", 7, :returned("No")),
    listed("D", 2, :accepted([technical])),
  ])
  expect found.totals == Totals { required: 24, counted: 14, missing: 10, spare: 3, waiting: 5 }
  expect found.courses.map(line => line.placed) == [[8, 4, 0], [0, 0, 0], [0, 0, 0], [0, 0, 2]]
}

test "a full subject has an opening if its hours could move on" {
  courses = [listed("A", 8, :accepted([safety, ethics])), listed("B", 12, :accepted([technical]))]
  expect openings(usual().subjects, courses) == [4, 4, 0]
}

test "when there's room for only one course, it's the older, and then the first by title" {
  later = ShownCourse {
    ..listed("A", 4, :accepted([ethics])),
    details: taken("A", 4, on: "2027-02-02"),
  }

  courses = [later, listed("C", 4, :accepted([ethics])), listed("B", 4, :accepted([ethics]))]
  expect Standing(usual().subjects, courses).courses.map(it => "{it.course.id} {it.placed.sum()}")
    == ["B 4", "C 0", "A 0"]
}

// ## Drawn records
// There are few days and hours, so that courses often share a day and compete for a subject.

type FewHours = Int where 1 <= it <= 9
type Need = Int where 0 <= it <= 12
type Needs = List<Need> where it.size <= 5
type OneOfFour = Int where 1 <= it <= 4
type Verdict = accepted([Bool; 5]) | waiting | returned
data Drawn { day: OneOfFour, title: u8, hours: FewHours, verdict: Verdict }

const subject_ids = [30, 10, 50, 20, 40]

fn subjects_needing(needs: Needs) -> List<Subject> {
  List.filled_by(needs.size, s => Subject { id: subject_ids[s], name: "Part {s}", hours: needs[s] })
}

// The server refuses a second course with the same day and title.
fn without_repeats(drawn: [Drawn]) -> List<Drawn> {
  Map.of(drawn, it => ((it.day, it.title), it)).values()
}

// As on the server, each id depends on when its course arrived.
fn arriving(drawn: [Drawn]) -> List<ShownCourse> {
  List.filled_by(drawn.size, i => ShownCourse {
    id: i.zero_pad(4),
    revision: i,
    details: taken("Course {drawn[i].title}", drawn[i].hours, on: "2027-02-0{drawn[i].day}"),
    status: match drawn[i].verdict {
      :accepted(ticks) => :accepted([0, 1, 2, 3, 4].filter(s => ticks[s]).map(s => subject_ids[s]))
      :waiting => :waiting
      :returned => :returned("No")
    },
  })
}

fn without_ids(take standing: Standing) -> Standing {
  for edit line in standing.courses { (line.course.id, line.course.revision) = ("", 0) }
  standing
}

test "every hour is in the same place, whatever order the courses came in" (
  needs: Needs,
  drawn: List<Drawn>,
  seed: u64,
) {
  (subjects, courses) = (subjects_needing(needs), without_repeats(drawn))
  var shuffled = copy courses, generator = random.new(seed)
  generator.shuffle(edit shuffled)
  expect without_ids(Standing(subjects, arriving(shuffled)))
    == without_ids(Standing(subjects, arriving(courses)))
}

test "one more course never leaves more hours missing" (
  needs: Needs,
  drawn: List<Drawn>,
  pick: u8,
) {
  var courses = arriving(drawn)
  if courses.is_empty() { return }
  with_it = Standing(subjects_needing(needs), courses).totals.missing
  _ = courses.remove(pick % courses.size)
  expect with_it <= Standing(subjects_needing(needs), courses).totals.missing
}

test "a newer course may move an older one's hours, but never makes any spare" (
  needs: Needs,
  drawn: List<Drawn>,
  pick: u8,
) {
  lines = Standing(subjects_needing(needs), arriving(drawn)).courses
  older = lines[..pick % (lines.size + 1)]
  alone = Standing(subjects_needing(needs), older.map(line => line.course)).courses
  expect older.map(line => line.placed.sum()) == alone.map(line => line.placed.sum())
}

test "an opening is what a long course in that subject would really add" (
  needs: Needs,
  drawn: List<Drawn>,
) {
  (subjects, courses) = (subjects_needing(needs), arriving(drawn))
  missing = Standing(subjects, courses).totals.missing
  expect openings(subjects, courses) == subjects.map(subject => {
    missing
      - Standing(subjects, courses + [listed("New", 500, :accepted([subject.id]))]).totals.missing
  })
}
