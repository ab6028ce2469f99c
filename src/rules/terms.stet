// What guards the table of people's groups and shares.
part of state

fn check_terms_changes(before: State, after: State, edit tx: saved_state.Tx) {
  is_officer = is_by_officer(tx)
  another_officer_sets_terms = tx.keeps_rule(
    "only an officer sets a group or a share, and never their own",
    after.terms.all_changes(before.terms, (key, _, new_row) => {
      now = new_row else return is_officer and not after.names.has(key.0)
      is_officer and key.0 != tx.user_id and now.owner == key.0
    }),
  )
  proved require another_officer_sets_terms

  // That's how an officer's change notices another's.
  revisions_rise = tx.keeps_rule(
    "each change to someone's terms raises their revision",
    after.terms.all_changes(before.terms, (_, old_row, new_row) => {
      now = new_row else return true
      inside(now).revision > if old_row is some(was) { inside(was).revision } else { 0 }
    }),
  )
  proved require revisions_rise

  own_email = tx.members.get(tx.user_id)?.name
  shares_name_setter = tx.keeps_rule(
    "a newly set share has its setter's address",
    after.terms.all_new_values(
      before.terms,
      stored => inside(stored).reduction,
      reduction => reduction is none or reduction?.set_by_email == own_email,
    ),
  )
  proved require shares_name_setter

  reasons_are_visible = tx.keeps_rule(
    "no new reason for a share looks blank",
    after.terms.all_new_values(
      before.terms,
      stored => inside(stored).reduction,
      reduction => not (reduction is some(given) and looks_blank(given.reason)),
    ),
  )
  proved require reasons_are_visible
}

fn check_terms_rows(before: State, after: State, edit checks: saved_state.Checks) {
  person_and_group_exist = checks.keeps_rule(
    "terms are for a person, and a group of their year",
    after.terms.all_changes(before.terms, (key, _, new_row) => {
      group = inside(new_row else return true).group
      after.names.has(key.0) and after.required_in(key.1).has_group(group)
    }),
  )
  proved require person_and_group_exist

  groups_in_use_stay = checks.keeps_rule(
    "a group that someone is in isn't removed",
    after.requirements.all_changes(before.requirements, (year, _, _) => {
      left = after.required_in(year)
      before.required_in(year).groups
        .all(it => left.has_group(it.id) or not after.has_people_in(year, it.id))
    }),
  )
  proved require groups_in_use_stay

  terms_go_with_person = checks.keeps_rule(
    "someone who is removed leaves no terms behind",
    after.names.all_changes(
      before.names,
      (id, _, name) => name is not none or after.terms.count_under(id) == 0,
    ),
  )
  proved require terms_go_with_person
}

fn State.has_people_in(self, year: Int, group: Int) -> Bool {
  @terms.all()
    .keys()
    .any(key => key.1 == year and @terms.get(key) is some(stored) and inside(stored).group == group)
}
