// These tests break each rule in `State.rules` on purpose. The routes never do, so nothing else
// would notice if a rule were weakened or removed.

fn sample() -> State {
  var state = State {}
  state.operators.insert("NORTH", Operator { name: "North" })
  state.employers.insert("nils", "NORTH")
  state
}

// Returns the roles that the rules let make this edit to the sample.
fn who_may(make_edit: fn(edit State)) -> List<Role> {
  Role.all.filter(role => {
    before = sample()
    var after = copy before, tx = saved_state.fake_tx("ann", Moment.epoch(), role.rank)
    make_edit(edit after)
    saved_state.run_rules(before, after, edit tx)
    tx.broken_rule is none
  })
}

test "only an admin adds an operator, and it stays" {
  expect who_may(state => state.operators.insert("SOUTH", Operator { name: "South" })) == [:admin]
  expect who_may(state => state.operators.remove("NORTH")) == []
}

test "only an admin gives an account its operator, and it stays" {
  expect who_may(state => state.employers.insert("bo", "NORTH")) == [:admin]
  expect who_may(state => state.employers.insert("bo", "NOBODY")) == []
  expect who_may(state => state.employers.remove("nils")) == []
}
