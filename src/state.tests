// These tests break each rule in `State.rules` on purpose. The mutations never do, so nothing else
// would notice if a rule were weakened or removed.

// Ann and Bo are on the crew, and Dana is its lead.
fn sample_state() -> State {
  var sample = State {}
  for id in ["ann", "bo", "dana"] { sample.crew.insert(id, Diner {}) }
  sample
}

// Returns whether the rules let `user_id` make this edit.
fn is_allowed(user_id: Str, make_edit: fn(edit State)) -> Bool {
  before = sample_state()
  role: Role = if user_id == "dana" { :lead } else { :crew }
  var after = copy before, tx = saved_state.fake_tx(user_id, Moment.epoch(), role.rank())
  make_edit(edit after)
  saved_state.run_rules(before, after, edit tx)
  tx.broken_rule is none
}

test "only a lead can set someone else's name" {
  expect is_allowed(each("ann", "dana"), db => db.names.put("ann", "Ann"))
  expect not is_allowed("bo", db => db.names.put("ann", "Ann"))
}

test "only a lead changes who is on the crew" {
  expect is_allowed("dana", db => db.crew.put("cy", Diner {}))
  expect is_allowed("dana", db => db.crew.remove("bo"))
  expect not is_allowed(each("ann", "cy"), db => db.crew.put("cy", Diner {}))
  expect not is_allowed("ann", db => db.crew.remove("bo"))
}
