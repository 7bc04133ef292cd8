// These tests break each rule on purpose. The mutations never do, so nothing else would notice if
// a rule were weakened or removed.

fn is_allowed(user_id: Str, role: Role, make_edit: fn(edit State)) -> Bool {
  before = State {}
  var after = copy before, tx = saved_state.fake_tx(user_id, Moment.epoch(), role.rank())
  make_edit(edit after)
  saved_state.run_rules(before, after, edit tx)
  tx.broken_rule is none
}

test "only a supervisor names other staff" {
  expect is_allowed("ann", :caregiver, db => db.names.put("ann", "Ann"))
  expect not is_allowed("bo", :caregiver, db => db.names.put("ann", "Ann"))
  expect is_allowed("bo", :supervisor, db => db.names.put("ann", "Ann"))
}

test "only a supervisor writes the form" {
  section = Section { name: "Photographs" }
  expect is_allowed("ann", :supervisor, db => db.sections.put("photos", section))
  expect not is_allowed("ann", :caregiver, db => db.sections.put("photos", section))
}
