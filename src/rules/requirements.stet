// What guards the table of each year's subjects and groups. That one which is in use isn't removed
// is in courses.stet and terms.stet, and `State.set_requirements` guards a renaming.
part of state

fn check_requirement_changes(before: State, after: State, edit tx: saved_state.Tx) {
  is_officer = is_by_officer(tx)
  officer_sets_requirements = tx.keeps_rule(
    "only an officer sets the requirements",
    after.requirements.all_changes(before.requirements, (_, _, _) => is_officer),
  )
  proved require officer_sets_requirements

  names_are_visible = tx.keeps_rule(
    "no new name of a subject or a group looks blank",
    after.requirements.all_changes(before.requirements, (year, _, _) => {
      after.required_in(year).subjects.all(
        subject => not looks_blank(subject.name)
          or before.required_in(year).name_of(subject.id) == subject.name
      )
        and after.required_in(year).groups.all(
          group => not looks_blank(group.name)
            or before.required_in(year).group(group.id)?.name == group.name
        )
    }),
  )
  proved require names_are_visible
}

fn check_requirement_rows(before: State, after: State, edit checks: saved_state.Checks) {
  // Two subjects with one id would share each other's ticks.
  subjects_differ = checks.keeps_rule(
    "a year's subjects have different ids and names",
    after.requirements.all_changes(before.requirements, (_, _, new_row) => {
      listed = (new_row else return true).subjects
      are_distinct(listed.map(it => it.id))
        and are_distinct(listed.map(it => lookalikes.saved_key(it.name)))
    }),
  )
  proved require subjects_differ

  groups_differ = checks.keeps_rule(
    "a year's groups have different ids and names, and none is Standard",
    after.requirements.all_changes(before.requirements, (_, _, new_row) => {
      listed = (new_row else return true).groups
      are_distinct(listed.map(it => it.id))
        and are_distinct(listed.map(it => lookalikes.saved_key(it.name)))
        and listed.all(it => lookalikes.saved_key(it.name) != lookalikes.saved_key(standard))
    }),
  )
  proved require groups_differ
}
