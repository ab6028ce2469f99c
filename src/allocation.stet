// Divides courses' hours among subjects, so that as many required hours as possible are filled.
// Courses and subjects are known here only by their positions.
//
// This is maximum bipartite matching by augmenting paths. Hours are placed one at a time. If all of
// a course's subjects are full, an earlier hour moves aside, which may move another in turn.
// allocation_proof.stet defines the words that the claims use.
part allocation_proof

// A course's hours, and the positions of the subjects that they may count toward.
pub data Offer { hours: Size, subjects: List<Int> }

// `needs` has the hours that each subject requires.
pub data Problem { needs: List<Size>, courses: List<Offer> }

// `placed[course][subject]` is a number of hours, and `missing[subject]` is what's still needed.
pub data Allocation { placed: List<List<Int>>, missing: List<Int> }

fn Problem.allows(self, course: Int, subject: Int) -> Bool {
  @courses.get(course) is some(offer) and offer.subjects.has(subject)
}

pub fn allocate(problem: Problem) -> Allocation {
  claim obeys_rules(problem, result.placed)
  claim shows_what_is_missing(problem, result)
  claim never panics except ["deep recursion"]
  claim terminates

  // No other way of placing the hours fills more of them.
  claim every other: List<List<Int>> {
    if obeys_rules(problem, other) { hours_filled(other) <= hours_filled(result.placed) }
  }

  var allocation = Allocation.empty(problem)
  var dead_ends = List.filled(problem.needs.size, false)
  for course in 0..problem.courses.size {
    // The courses so far can't be placed any better.
    invariant is_best_so_far(problem, allocation, dead_ends, course)

    allocation.add_course(problem, course, edit dead_ends)
  }

  prove every other: List<List<Int>> {
    if obeys_rules(problem, other) { hours_filled(other) <= hours_filled(allocation.placed) }
  } by {
    nothing_fills_more(problem, allocation, dead_ends, other)
  }

  allocation
}

fn Allocation.empty(problem: Problem) -> Allocation {
  claim is_sound(problem, result)
  claim every course in 0..problem.courses.size { result.placed[course].sum() == 0 }

  Allocation {
    placed: List.filled(problem.courses.size, List.filled(problem.needs.size, 0)),
    missing: problem.needs.map(hours => Int(hours)),
  }
}

// Places as many of a course's hours as can be. `dead_ends` marks the subjects in which no room can
// ever be made, so later courses needn't try.
fn Allocation.add_course(edit self, problem: Problem, course: Int, edit dead_ends: List<Bool>) {
  proved require 0 <= course < problem.courses.size
  proved require is_best_so_far(problem, self, dead_ends, course)
  claim is_best_so_far(problem, self, dead_ends, course + 1)

  for hour in 0..problem.courses[course].hours {
    invariant is_sound(problem, self) and is_bottleneck(problem, self, dead_ends)
    invariant every other in 0..problem.courses.size {
      @placed[other].sum() == if other == course { hour } else { (old @placed)[other].sum() }
    }

    var tried = copy dead_ends
    subject = @make_room(problem, course, edit tried) else {
      dead_ends = tried
      return
    }

    @add_hours(problem, course, subject, 1)
  }
}

// Returns one of the course's subjects that has room for an hour, after moving other hours if none
// had any. If it returns none, nothing has moved, and all that it tried are dead ends.
// allow(deep-input): each level tries a new subject, and a year has few.
fn Allocation.make_room(edit self, problem: Problem, course: Int, edit tried: List<Bool>) -> Int? {
  proved require is_sound(problem, self) and are_full(self, tried)
  decreases (untried(tried), 1)
  claim terminates
  claim is_sound(problem, self) and has_grown(old tried, tried)
  claim if result is some(subject) {
    0 <= subject < problem.needs.size
      and problem.allows(course, subject)
      and @missing[subject] > 0
      and only_moved(problem, old self, self, old tried)
  } else {
    identical(self, old self)
      and are_full(self, tried)
      and is_confined(problem, course, tried)
      and new_ones_are_stuck(problem, self, old tried, tried)
  }

  for subject in 0..problem.needs.size {
    if problem.allows(course, subject) and @missing[subject] > 0 { return subject }
  }

  for subject in 0..problem.needs.size {
    // Nothing has moved yet.
    invariant identical(self, old self) and has_grown(old tried, tried) and are_full(self, tried)

    // What has been tried is a dead end.
    invariant new_ones_are_stuck(problem, self, old tried, tried)

    // None of the course's subjects has been skipped.
    invariant every earlier in 0..subject {
      if problem.allows(course, earlier) { tried[earlier] }
    }

    if not problem.allows(course, subject) or tried[subject] { continue }
    if @move_hour_out(problem, subject, edit tried) { return subject }
  }

  none
}

// Moves an hour from a full subject to another that its course may count toward, if it can.
fn Allocation.move_hour_out(
  edit self,
  problem: Problem,
  subject: Int,
  edit tried: List<Bool>,
) -> Bool {
  proved require is_sound(problem, self) and are_full(self, tried)
  proved require 0 <= subject < problem.needs.size and @missing[subject] == 0 and not tried[subject]
  decreases (untried(tried), 0)
  claim is_sound(problem, self) and has_grown(old tried, tried) and tried[subject]
  claim if result {
    @missing[subject] > 0 and only_moved(problem, old self, self, old tried)
  } else {
    identical(self, old self)
      and are_full(self, tried)
      and new_ones_are_stuck(problem, self, old tried, tried)
  }

  tried[subject] = true
  spec at_start = tried
  for course in 0..problem.courses.size {
    invariant identical(self, old self) and has_grown(at_start, tried) and are_full(self, tried)
    invariant new_ones_are_stuck(problem, self, at_start, tried)
    invariant every earlier in 0..course {
      if @placed[earlier][subject] > 0 { is_confined(problem, earlier, tried) }
    }

    if @placed[course][subject] == 0 { continue }
    elsewhere = @make_room(problem, course, edit tried) else continue
    @add_hours(problem, course, subject, -1)
    @add_hours(problem, course, elsewhere, 1)
    return true
  }

  false
}

fn Allocation.add_hours(edit self, problem: Problem, course: Int, subject: Int, hours: Int) {
  proved require is_sound(problem, self)
  proved require 0 <= subject < problem.needs.size and problem.allows(course, subject)
  proved require -@placed[course][subject] <= hours <= @missing[subject]
  claim is_sound(problem, self)

  @placed[course][subject] += hours
  @missing[subject] -= hours
}
