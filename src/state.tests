// These tests break each rule in `State.rules` on purpose. The routes never do, so nothing else
// would notice if a rule were weakened or removed.
import ./fleet { Unit }
import ./samples
import ./serials

const engineers: List<Role> = [:engineer, :chief_engineer]

fn unit(serial: serials.Serial, operator: Str, done: bulletin.Numbers = []) -> Unit {
  Unit { operator, version: "v", gearbox: samples.gearbox(serial, done: done) }
}

fn publication(number: bulletin.Number) -> Publication {
  Publication {
    bulletin: samples.sample(number),
    published_by: "cho",
    published_at: Moment.epoch(),
  }
}

fn sample() -> State {
  var state = State {}
  state.operators.insert("NORTH", Operator { name: "North" })
  state.employers.insert("nils", "NORTH")
  state.drafts.insert("d", Draft { version: 1, bulletin: samples.sample("A") })
  state.fleet.save(unit(1, "NORTH"))
  state.fleet.save(unit(3, "SOUTH"))
  state.publications.insert(0, publication("A"))
  state
}

// Returns the roles that the rules let make this edit to the sample. The operator is NORTH.
fn who_may(make_edit: fn(edit State)) -> List<Role> {
  Role.all.filter(role => {
    (before, account) = (sample(), if role is :operator { "nils" } else { "ann" })
    var after = copy before, tx = saved_state.fake_tx(account, Moment.epoch(), role.rank)
    make_edit(edit after)
    saved_state.run_rules(before, after, edit tx)
    tx.broken_rule is none
  })
}

test "only an admin adds an operator, and it stays" {
  expect who_may(state => state.operators.insert("SOUTH", Operator { name: "South" })) == [:admin]
  expect who_may(state => state.operators.remove("NORTH")) == []
}

test "only an admin gives an account its operator, and it stays" {
  expect who_may(state => state.employers.insert("bo", "NORTH")) == [:admin]
  expect who_may(state => state.employers.insert("bo", "NOBODY")) == []
  expect who_may(state => state.employers.remove("nils")) == []
}

test "only an engineer changes a draft, and that gives it a new version" {
  bulletin = samples.sample("B")
  expect who_may(state => state.drafts.remove("d")) == engineers
  expect who_may(state => state.drafts.put("d", Draft { version: 2, bulletin })) == engineers
  expect who_may(state => state.drafts.put("d", Draft { version: 1, bulletin })) == []
}

test "only a chief engineer says what's forbidden" {
  combination = Combination { parts: ["GEAR"], reason: "It cracks" }
  expect who_may(state => state.forbidden.insert("f", combination)) == [:chief_engineer]
}

test "only an engineer records a unit, and only a chief removes one" {
  expect who_may(state => state.fleet.save(unit(2, "NORTH"))) == engineers
  expect who_may(state => state.fleet.remove(1)) == [:chief_engineer]
}

test "only a chief engineer publishes, and a bulletin never changes" {
  expect who_may(state => state.publications.insert(1, publication("B"))) == [:chief_engineer]
  expect who_may(state => state.publications.put(0, publication("B"))) == []
  expect who_may(state => state.publications.remove(0)) == []
}

test "an operator can only add work, and only to its own unit" {
  expect who_may(state => state.fleet.save(unit(1, "NORTH", ["A"]))) == [Role.operator] + engineers
  expect who_may(state => state.fleet.save(unit(1, "NORTH", ["A", "B"]))) == engineers
  expect who_may(state => state.fleet.save(unit(1, "SOUTH", ["A"]))) == engineers
  expect who_may(state => state.fleet.save(unit(3, each("SOUTH", "NORTH"), ["A"]))) == engineers
}

fn ends_edition(make_edit: fn(edit State)) -> Bool {
  before = sample()
  var after = copy before
  make_edit(edit after)
  not after.is_same_edition_as(before)
}

test "a change to a unit, a combination or a bulletin ends the edition, and one to a draft doesn't" {
  combination = Combination { parts: ["GEAR"], reason: "It cracks" }
  expect ends_edition(state => state.fleet.save(unit(2, "NORTH")))
  expect ends_edition(state => state.forbidden.insert("f", combination))
  expect ends_edition(state => state.publications.insert(1, publication("B")))
  expect not ends_edition(state => state.drafts.remove("d"))
}

test "a change that publishes can't touch the units or the combinations too" {
  expect who_may(state => {
    state.publications.insert(1, publication("B"))
    state.fleet.save(unit(2, "NORTH"))
  }) == []

  expect who_may(state => {
    state.publications.insert(1, publication("B"))
    state.forbidden.insert("f", Combination { parts: ["GEAR"], reason: "It cracks" })
  }) == []
}
