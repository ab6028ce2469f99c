// What guards the tables of names and of who invited whom. That someone's terms go when their name
// does is in terms.stet.
part of state

fn check_name_changes(before: State, after: State, edit tx: saved_state.Tx) {
  only_own = after.names.all_changes(before.names, (id, _, _) => id == tx.user_id)
  officer_names_others =
    tx.keeps_rule("only an officer can set someone else's name", only_own or is_by_officer(tx))
  proved require officer_names_others

  names_are_visible = tx.keeps_rule(
    "no new name of a person looks blank",
    after.names.all_new_values(before.names, name => name, name => not looks_blank(name)),
  )
  proved require names_are_visible
}

fn check_invitation_changes(before: State, after: State, edit tx: saved_state.Tx) {
  is_officer = is_by_officer(tx)
  officer_invites_as_self = tx.keeps_rule(
    "only an officer invites, and in their own name",
    after.invited_by.all_changes(
      before.invited_by,
      (_, _, sender) => is_officer and (sender is none or sender == tx.user_id),
    ),
  )
  proved require officer_invites_as_self
}
