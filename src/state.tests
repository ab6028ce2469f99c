// These tests break each rule in `State.rules` on purpose. The mutations never do, so nothing else
// would notice if a rule were weakened or removed.

fn is_allowed(user_id: Str, role: Role, make_edit: fn(edit State)) -> Bool {
  before = State {}
  var after = copy before, tx = saved_state.fake_tx(user_id, Moment.epoch(), role.rank())
  make_edit(edit after)
  saved_state.run_rules(before, after, edit tx)
  tx.broken_rule is none
}

test "only an officer can set someone else's name" {
  expect is_allowed("ann", :staff, db => db.names.put("ann", "Ann"))
  expect not is_allowed("bo", :staff, db => db.names.put("ann", "Ann"))
  expect is_allowed("bo", :officer, db => db.names.put("ann", "Ann"))
}

test "only an officer sets the requirements" {
  expect is_allowed("bo", :officer, db => db.requirements.put(2028, Requirements {}))
  expect not is_allowed("bo", :staff, db => db.requirements.put(2028, Requirements {}))
}
