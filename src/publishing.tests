import server/scenarios { TestClient }
import ./bulletin { Bulletin, Release }
import ./samples { sample, serials }
import ./scenes { add_draft, add_operator, add_unit, forbid, hire, proposal_of, with_server }

// Unit 1 has the old shaft, which mustn't meet the new gear.
fn chief_of_small_fleet() -> TestClient {
  chief = hire("cho", :chief_engineer)
  _ = add_operator("north")
  add_unit(chief, 1, "NORTH", ["GEAR-1", "SHAFT-1"])
  forbid(chief, ["GEAR-2", "SHAFT-1"])
  chief
}

fn new_gear() -> Bulletin {
  Bulletin { ..sample("GEAR"), removes: ["GEAR-1"], fits: ["GEAR-2"] }
}

fn new_shaft() -> Bulletin {
  Bulletin { ..sample("SHAFT"), removes: ["SHAFT-1"], fits: ["SHAFT-2"] }
}

test "a draft that leaves a forbidden combination is refused until its cure is out" with scenarios {
  with_server(() => {
    chief = chief_of_small_fleet()
    gear = add_draft(chief, new_gear())
    report = chief.get("/trial?draft={gear}")
    expect report.text_at("verdict.units.0.problem.kind") == "would_create_forbidden"
    expect report.json_at("drafts.0.effect.due_on") == "[1]"

    refusal = chief.post("/publications", proposal_of([gear]))
    expect refusal.status() == 409 and refusal.json_at("verdict") == report.json_at("verdict")

    expect scenes.publish(chief, [new_shaft()]).status() == 201
    expect chief.post("/publications", proposal_of([gear])).json_at("published") == `["GEAR"]`
    expect chief.get("/drafts/{gear}").status() == 404
  })
}

test "two faults that need two bulletins are cured together" with scenarios {
  with_server(() => {
    chief = chief_of_small_fleet()
    add_unit(chief, 200, "NORTH", ["PUMP-1"])
    for part in ["SHAFT-1", "PUMP-1"] { forbid(chief, [part]) }
    expect chief.get("/trial").int_at("verdict.units.size") == 2

    new_pump = Bulletin { ..sample("PUMP"), serials: serials(200, 200), removes: ["PUMP-1"] }
    expect scenes.publish(chief, [new_shaft()]).int_at("verdict.units.0.serial") == 200
    expect scenes.publish(chief, [new_shaft(), new_pump]).status() == 201
    expect chief.get("/trial").text_at("verdict.kind") == "passed"
  })
}

test "a revision that narrows its serials has to release the rest" with scenarios {
  with_server(() => {
    chief = chief_of_small_fleet()
    expect scenes.publish(chief, [sample("A")]).status() == 201
    narrowed = Bulletin { ..sample("A2", replaces: ["A"]), serials: serials(11, 100) }
    expect scenes.publish(chief, [narrowed]).json_at("verdict.flaw")
      == `{"kind":"drops_serials","bulletin":"A","serials":{"first":1,"last":10}}`

    release = Release { serials: serials(1, 10), reason: "Built right" }
    expect scenes.publish(chief, [Bulletin { ..narrowed, releases: [release] }]).status() == 201
  })
}

test "only a chief publishes, and only the version that they read" with scenarios {
  with_server(() => {
    (chief, eve) = (hire("cho", :chief_engineer), hire("eve", :engineer))
    id = add_draft(eve, sample("A"))
    expect eve.post("/publications", proposal_of([id])).status() == 403
    expect scenes.log_in("root").post("/publications", proposal_of([id])).status() == 403

    rewrite = json.object().put("version", 1).put("bulletin", sample("B")).finish()
    expect eve.put("/drafts/{id}", rewrite).status() == 200
    expect chief.post("/publications", proposal_of([id])).text_at("error") == "stale_version"
  })
}
