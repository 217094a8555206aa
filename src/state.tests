// These tests break each rule in `State.rules` on purpose. The routes never do, so nothing else
// would notice if a rule were weakened or removed.
import ./bulletin { Credit }
import ./fleet { Unit }
import ./samples
import ./serials

const engineers: List<Role> = [:engineer, :chief_engineer]

fn unit(serial: serials.Serial, operator: Str, done: bulletin.Numbers = []) -> Unit {
  Unit { operator, version: "v", gearbox: samples.gearbox(serial, done: done) }
}

fn publication(number: bulletin.Number) -> Publication {
  Publication {
    bulletin: samples.sample(number),
    published_by: "cho",
    published_at: Moment.epoch(),
  }
}

fn sample() -> State {
  var state = State {}
  state.operators.insert("NORTH", Operator { name: "North" })
  state.employers.insert("nils", "NORTH")
  state.drafts.insert("d", Draft { version: 1, bulletin: samples.sample("B") })
  state.fleet.save(unit(1, "NORTH"))
  state.fleet.save(unit(3, "SOUTH"))
  state.publications.insert(0, publication("A"))
  state
}

// Returns the roles that the rules let make this edit to the sample. The operator is NORTH.
fn who_may(make_edit: fn(edit State)) -> List<Role> { who_may_edit(sample(), make_edit) }

fn who_may_edit(before: State, make_edit: fn(edit State)) -> List<Role> {
  Role.all.filter(role => {
    account = if role is :operator { "nils" } else { "ann" }
    var after = copy before, tx = saved_state.fake_tx(account, Moment.epoch(), role.rank)
    make_edit(edit after)
    saved_state.run_rules(before, after, edit tx)
    tx.broken_rule is none
  })
}

test "only an admin adds an operator, and it stays" {
  expect who_may(state => state.operators.insert("SOUTH", Operator { name: "South" })) == [:admin]
  expect who_may(state => state.operators.remove("NORTH")) == []
}

test "only an admin gives an account its operator, and it stays" {
  expect who_may(state => state.employers.insert("bo", "NORTH")) == [:admin]
  expect who_may(state => state.employers.insert("bo", "NOBODY")) == []
  expect who_may(state => state.employers.remove("nils")) == []
}

test "only an engineer changes a draft, and that gives it a new version" {
  bulletin = samples.sample("C")
  expect who_may(state => state.drafts.remove("d")) == engineers
  expect who_may(state => state.drafts.put("d", Draft { version: 2, bulletin })) == engineers
  expect who_may(state => state.drafts.put("d", Draft { version: 1, bulletin })) == []
}

test "only a chief engineer says what's forbidden" {
  combination = Combination { parts: ["GEAR"], reason: "It cracks" }
  expect who_may(state => state.forbidden.insert("f", combination)) == [:chief_engineer]
}

test "only an engineer records a unit, and only a chief removes one" {
  expect who_may(state => state.fleet.save(unit(2, "NORTH"))) == engineers
  expect who_may(state => state.fleet.remove(1)) == [:chief_engineer]
}

fn publish_draft(edit state: State, number: bulletin.Number = "B", position: Int = 1) {
  state.publications.put(position, publication(number))
  state.drafts.remove("d")
}

test "what's published is a draft as it stood, which is then gone" {
  expect who_may(state => publish_draft(edit state, "C")) == []
  expect who_may(state => state.publications.insert(1, publication("B"))) == []
}

test "only a chief engineer publishes, and a bulletin never changes" {
  expect who_may(state => publish_draft(edit state)) == [:chief_engineer]
  expect who_may(state => publish_draft(edit state, position: 0)) == []
  expect who_may(state => state.publications.remove(0)) == []
}

test "an operator can only add work, and only to its own unit" {
  expect who_may(state => state.fleet.save(unit(1, "NORTH", ["A"]))) == [Role.operator] + engineers
  expect who_may(state => state.fleet.save(unit(1, "NORTH", ["A", "B"]))) == engineers
  expect who_may(state => state.fleet.save(unit(1, "SOUTH", ["A"]))) == engineers
  expect who_may(state => state.fleet.save(unit(3, each("SOUTH", "NORTH"), ["A"]))) == engineers
}

fn spoils_trial(make_edit: fn(edit State)) -> Bool {
  before = sample()
  var after = copy before
  make_edit(edit after)
  after.check_same_records_as(before) catch _ { return true }
  false
}

test "a change to a unit, a combination or a bulletin spoils a trial, and one to a draft doesn't" {
  combination = Combination { parts: ["GEAR"], reason: "It cracks" }
  expect spoils_trial(state => state.fleet.save(unit(each(1, 2), "NORTH", ["A"])))
  expect spoils_trial(state => state.fleet.remove(1))
  expect spoils_trial(state => state.forbidden.insert("f", combination))
  expect spoils_trial(state => state.publications.insert(1, publication("B")))
  expect not spoils_trial(state => state.drafts.remove("d"))
}

// Unit 1 has OLD, SHAFT and the work of A. GEAR swaps OLD for NEW, and none of the rest can be
// done.
fn workshop() -> State {
  var state = sample()
  gearbox = samples.gearbox(1, ["OLD", "SHAFT"], done: ["A"])
  state.fleet.save(Unit { operator: "NORTH", version: "v", gearbox })
  state.forbidden.insert("f", samples.fretting(["SEAL", "SHAFT"]))
  for at, bulletin in [
    Bulletin { ..samples.sample("GEAR"), removes: ["OLD"], fits: ["NEW"] },
    Bulletin { ..samples.sample("UNSAFE"), fits: ["SEAL"] },
    Bulletin { ..samples.sample("ELSEWHERE"), serials: samples.serials(2, 9) },
    Bulletin { ..samples.sample("CREDITED", replaces: ["A"]), credits: [Credit { work: ["A"] }] },
    samples.sample("REPLACED"),
    samples.sample("LATEST", replaces: ["REPLACED"]),
  ] {
    state.publications.insert(at + 1, Publication { ..publication("A"), bulletin })
  }

  state
}

fn who_may_record(parts: bulletin.Parts, done: bulletin.Numbers) -> List<Role> {
  worked = Unit { operator: "NORTH", version: "w", gearbox: samples.gearbox(1, parts, done) }
  who_may_edit(workshop(), state => state.fleet.save(worked))
}

test "an operator's work changes just the parts that its bulletin names" {
  expect who_may_record(["SHAFT", "NEW"], ["A", "GEAR"]) == [Role.operator] + engineers
  expect who_may_record(["SHAFT", "OLD"], ["A", "GEAR"]) == engineers
  expect who_may_record(["SHAFT", "NEW", each("OLD", "PUMP")], ["A", "GEAR"]) == engineers
  expect who_may_record([each("NEW", "SHAFT")], ["A", "GEAR"]) == engineers
  expect who_may_record(["SHAFT", "NEW"], [each("A", "GEAR")]) == engineers
}

test "an operator's work is one bulletin that's in force, due and safe" {
  expect who_may_record(["OLD", "SHAFT"], ["A", "LATEST"]) == [Role.operator] + engineers
  expect who_may_record(
    ["OLD", "SHAFT"],
    ["A", each("UNKNOWN", "ELSEWHERE", "CREDITED", "REPLACED")],
  ) == engineers
  expect who_may_record(["OLD", "SHAFT", "SEAL"], ["A", "UNSAFE"]) == engineers
  expect who_may_record(["NEW", "SHAFT"], ["A", "GEAR", "LATEST"]) == engineers
}

test "a change that publishes can't touch the units or the combinations too" {
  expect who_may(state => {
    publish_draft(edit state)
    state.fleet.save(unit(2, "NORTH"))
  }) == []

  expect who_may(state => {
    publish_draft(edit state)
    state.forbidden.insert("f", Combination { parts: ["GEAR"], reason: "It cracks" })
  }) == []
}
