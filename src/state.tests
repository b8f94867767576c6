// These tests break each rule on purpose. The mutations never do, so nothing else would notice if a
// rule were weakened or removed.

// Returns the rule that Ann would break by making this edit in that role, if any.
fn broken_rule(role: Role, make_edit: fn(edit State)) -> Text? {
  before = State {}
  var after = copy before, tx = saved_state.fake_tx("ann", Moment.epoch(), role.rank())
  make_edit(edit after)
  saved_state.run_rules(before, after, edit tx)
  tx.broken_rule.map(rule => "{rule.text()}")
}

test "only staff can set someone else's name" {
  expect broken_rule(:worker, db => db.names.put("ann", "Ann")) is none
  expect broken_rule(:mechanic, db => db.names.put("bo", "Bo")) is none
  expect broken_rule(:worker, db => db.names.put("bo", "Bo")) is not none
}

test "only the owner changes a machine or its price" {
  mower = Machine { name: "Mower 1", kind: :mower, model: "" }
  expect broken_rule(:owner, db => db.machines.put("mower", mower)) is none
  expect broken_rule(:mechanic, db => db.machines.put("mower", mower)) is not none
}
