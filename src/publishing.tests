import server/scenarios
import ./bulletin { Bulletin }
import ./samples { first_gear, new_shaft, sample, serials }
import ./scenes {
  add_draft, add_unit, chief_of_small_fleet, forbid, hire, proposal_of, with_server,
}

test "a draft that leaves a forbidden combination is refused until its cure is out" with scenarios {
  with_server(() => {
    chief = chief_of_small_fleet()
    gear = add_draft(chief, first_gear())
    report = chief.get("/trial?draft={gear}")
    expect report.text_at("verdict.units.0.problem.kind") == "would_create_forbidden"
    expect report.json_at("drafts.0.effect.due_on") == "[1]"

    refusal = chief.post("/publications", proposal_of([gear]))
    expect refusal.status() == 409 and refusal.json_at("verdict") == report.json_at("verdict")

    expect scenes.publish(chief, [new_shaft()]).status() == 201
    expect chief.post("/publications", proposal_of([gear])).json_at("published") == `["SB-1"]`
    expect chief.get("/drafts/{gear}").status() == 404
  })
}

test "two faults that need two bulletins are cured together" with scenarios {
  with_server(() => {
    chief = chief_of_small_fleet()
    add_unit(chief, 200, "NORTH", ["PUMP-1"])
    for part in ["SHAFT-1", "PUMP-1"] { forbid(chief, [part]) }
    expect chief.get("/trial").int_at("verdict.units.size") == 2

    new_pump = Bulletin { ..sample("PUMP"), serials: serials(200, 200), removes: ["PUMP-1"] }
    expect scenes.publish(chief, [new_shaft()]).int_at("verdict.units.0.serial") == 200
    expect scenes.publish(chief, [new_shaft(), new_pump]).status() == 201
    expect chief.get("/trial").text_at("verdict.kind") == "passed"
  })
}

test "only a chief publishes, and only the version that they read" with scenarios {
  with_server(() => {
    (chief, eve) = (hire("cho", :chief_engineer), hire("eve", :engineer))
    id = add_draft(eve, sample("A"))
    expect eve.post("/publications", proposal_of([id])).status() == 403
    expect scenes.log_in("root").post("/publications", proposal_of([id])).status() == 403

    rewrite = json.object().put("version", 1).put("bulletin", sample("B")).finish()
    expect eve.put("/drafts/{id}", rewrite).status() == 200
    expect chief.post("/publications", proposal_of([id])).text_at("error") == "stale_version"
  })
}
