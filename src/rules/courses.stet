// What guards the table of courses. repeats.stet has the workings of the rule against repeats.
part of state

fn check_course_changes(before: State, after: State, edit tx: saved_state.Tx) {
  check_who_changes_courses(before, after, edit tx)
  check_how_courses_change(before, after, edit tx)

  // `check_course_rows` checks these on every save, and on the rows that a new build starts with.
  if not tx.skips_proof {
    proved require if before.has_no_repeats() { after.has_no_repeats() }
    proved require if before.has_no_stray_ticks() { after.has_no_stray_ticks() }
  }
}

fn check_who_changes_courses(before: State, after: State, edit tx: saved_state.Tx) {
  is_officer = is_by_officer(tx)

  // An officer may save someone else's course, as long as what was handed in stays the same.
  owner_edits = tx.keeps_rule(
    "only its owner hands in, changes or withdraws a course",
    after.courses.all_changes(before.courses, (_, old_row, new_row) => match (old_row, new_row) {
      (some(was), some(now)) => was.owner == now.owner
        and (now.owner == tx.user_id or (is_officer and says_the_same(was, now)))
      (some(row), none) | (none, some(row)) => row.owner == tx.user_id
      (none, none) => true
    }),
  )
  proved require owner_edits

  another_officer_decides = tx.keeps_rule(
    "only an officer decides on a course, and never on their own",
    after.courses.all_changes(before.courses, (_, old_row, new_row) => {
      now = new_row else return true
      inside(now).status is :waiting
        or (old_row is some(was) and inside(was).status == inside(now).status)
        or (is_officer and now.owner != tx.user_id)
    }),
  )
  proved require another_officer_decides

  own_email = tx.members.get(tx.user_id)?.name
  history_names_maker = tx.keeps_rule(
    "each change to a course adds one line, with its maker's address",
    after.courses.all_changes(before.courses, (_, old_row, new_row) => {
      now = new_row else return true
      was: [Event] = if old_row is some(row) { inside(row).history } else { [] }
      adds_one_line(was, inside(now).history, own_email)
    }),
  )
  proved require history_names_maker
}

fn check_how_courses_change(before: State, after: State, edit tx: saved_state.Tx) {
  changed_courses_wait = tx.keeps_rule(
    "a course that's new or changed waits to be checked",
    after.courses.all_changes(before.courses, (_, old_row, new_row) => {
      now = new_row else return true
      inside(now).status is :waiting or (old_row is some(was) and says_the_same(was, now))
    }),
  )
  proved require changed_courses_wait

  // That's how a decision notices a change that the screen's other fields don't show, such as a new
  // certificate with the old one's name.
  revisions_rise = tx.keeps_rule(
    "each change to a course raises its revision",
    after.courses.all_changes(before.courses, (_, old_row, new_row) => {
      (some(was), some(now)) = (old_row, new_row) else return true
      inside(was).revision < inside(now).revision
    }),
  )
  proved require revisions_rise

  titles_are_visible = tx.keeps_rule(
    "no new title looks blank",
    after.courses.all_new_values(
      before.courses,
      stored => inside(stored).details.title,
      title => not looks_blank(title),
    ),
  )
  proved require titles_are_visible

  reasons_are_visible = tx.keeps_rule(
    "no new reason for returning a course looks blank",
    after.courses.all_new_values(
      before.courses,
      stored => inside(stored).status,
      status => not (status is :returned(reason) and looks_blank(reason)),
    ),
  )
  proved require reasons_are_visible
}

fn check_course_rows(before: State, after: State, edit checks: saved_state.Checks) {
  checks.guard_rule(
    "nobody has two courses with the same title and date",
    adds_no_repeat(before, after),
  )

  ticks_exist = checks.keeps_rule(
    "a course is accepted for one or more subjects of its own year",
    after.courses.all_changes(before.courses, (_, _, new_row) => {
      saved = inside(new_row else return true)
      :accepted(ticks) = saved.status else return true
      not ticks.is_empty() and ticks.all(id => after.required_in(saved.year()).ids().has(id))
    }),
  )
  proved require ticks_exist

  ticked_subjects_stay = checks.keeps_rule(
    "a subject that a course counts toward isn't removed",
    after.requirements.all_changes(before.requirements, (year, _, _) => {
      left = after.required_in(year).ids()
      before.required_in(year).ids().all(id => left.has(id) or not after.is_ticked(year, id))
    }),
  )
  proved require ticked_subjects_stay
}

// The two rules about ticks above only add up to this if the index misses none.
pub spec fn State.has_no_stray_ticks(self) -> Bool {
  every id: Text {
    if @course(id) is some(saved) and saved.status is :accepted(ticks) {
      every tick in ticks { @required_in(saved.details.finished.year).ids().has(tick) }
    }
  }
}

pub proof fn new_state_has_no_stray_ticks() { claim State {}.has_no_stray_ticks() }

// Whether all that an officer checks is the same in both.
fn says_the_same(was: Private<Course>, now: Private<Course>) -> Bool {
  inside(was).details == inside(now).details and inside(was).certificate == inside(now).certificate
}

// The oldest lines may go, and the rest stay as they were.
pub fn adds_one_line(was: [Event], now: [Event], email: Text?) -> Bool {
  newest = now.last() else return false
  kept = now.size - 1
  newest.email == email and kept <= was.size and now[..kept] == was[was.size - kept..]
}
