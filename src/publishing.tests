import tasks
import server/scenarios { anonymous, set_disk_fault, TestClient }
import ./bulletin { Bulletin, Release }
import ./samples { cancellation, first_gear, new_shaft, sample, serials }
import ./scenes {
  add_draft, add_operator, add_unit, forbid, hire, proposal_of, publish_during, with_server,
}

// Unit 1 has the old shaft, which mustn't meet the new gear.
fn chief_of_small_fleet() -> TestClient {
  chief = hire("cho", :chief_engineer)
  _ = add_operator("north")
  add_unit(chief, 1, "NORTH", ["GEAR-1", "SHAFT-1"])
  forbid(chief, ["GEAR-2", "SHAFT-1"])
  chief
}

test "a draft that leaves a forbidden combination is refused until its cure is out" with scenarios {
  with_server(() => {
    chief = chief_of_small_fleet()
    gear = add_draft(chief, first_gear())
    report = chief.get("/trial?draft={gear}")
    expect report.text_at("verdict.units.0.problem.kind") == "would_create_forbidden"
    expect report.json_at("drafts.0.effect.due_on") == "[1]"

    refusal = chief.post("/publications", proposal_of([gear]))
    expect refusal.status() == 409 and refusal.json_at("verdict") == report.json_at("verdict")

    expect scenes.publish(chief, [new_shaft()]).status() == 201
    expect chief.post("/publications", proposal_of([gear])).json_at("published") == `["SB-1"]`
    expect chief.get("/drafts/{gear}").status() == 404
  })
}

test "two faults that need two bulletins are cured together" with scenarios {
  with_server(() => {
    chief = chief_of_small_fleet()
    add_unit(chief, 200, "NORTH", ["PUMP-1"])
    for part in ["SHAFT-1", "PUMP-1"] { forbid(chief, [part]) }
    expect chief.get("/trial").int_at("verdict.units.size") == 2

    new_pump = Bulletin { ..sample("PUMP"), serials: serials(200, 200), removes: ["PUMP-1"] }
    expect scenes.publish(chief, [new_shaft()]).int_at("verdict.units.0.serial") == 200
    expect scenes.publish(chief, [new_shaft(), new_pump]).status() == 201
    expect chief.get("/trial").text_at("verdict.kind") == "passed"
  })
}

test "a revision that narrows its serials has to release the rest" with scenarios {
  with_server(() => {
    chief = chief_of_small_fleet()
    expect scenes.publish(chief, [sample("A")]).status() == 201
    narrowed = Bulletin { ..sample("A2", replaces: ["A"]), serials: serials(11, 100) }
    expect scenes.publish(chief, [narrowed]).json_at("verdict.flaw")
      == `{"kind":"drops_serials","bulletin":"A","serials":{"first":1,"last":10}}`

    release = Release { serials: serials(1, 10), reason: "Built right" }
    expect scenes.publish(chief, [Bulletin { ..narrowed, releases: [release] }]).status() == 201
  })
}

test "only a chief publishes, and only the version that they read" with scenarios {
  with_server(() => {
    (chief, eve) = (hire("cho", :chief_engineer), hire("eve", :engineer))
    id = add_draft(eve, sample("A"))
    expect eve.post("/publications", proposal_of([id])).status() == 403
    expect scenes.log_in("root").post("/publications", proposal_of([id])).status() == 403

    rewrite = json.object().put("version", 1).put("bulletin", sample("B")).finish()
    expect eve.put("/drafts/{id}", rewrite).status() == 200
    expect chief.post("/publications", proposal_of([id])).text_at("error") == "stale_version"
  })
}

test "a publication has to be sent again if a combination lands during its trial" with scenarios {
  with_server(() => {
    chief = chief_of_small_fleet()
    id = add_draft(chief, Bulletin { ..sample("PUMP"), fits: ["PUMP-2"] })
    reply = publish_during(chief, [id], () => forbid(chief, ["PUMP-2", "GEAR-1"]))
    expect reply.status() == 409 and reply.text_at("error") == "records_changed"
    expect chief.get("/bulletins/PUMP").status() == 404
    expect chief.post("/publications", proposal_of([id])).text_at("error") == "refused"
  })
}

test "a refusal isn't given for a combination that's allowed again during the trial"
    with scenarios {
  with_server(() => {
    chief = chief_of_small_fleet()
    (id, combination) =
      (add_draft(chief, first_gear()), chief.get("/forbidden").text_at("items.0.id"))
    reply = publish_during(chief, [id], () => _ = chief.delete("/forbidden/{combination}"))
    expect reply.status() == 409 and reply.text_at("error") == "records_changed"
    expect chief.post("/publications", proposal_of([id])).status() == 201
  })
}

type Meanwhile = unit_recorded | bulletin_published

test "a unit or a bulletin that's saved first can get a publication refused" with scenarios {
  meanwhile = each(Meanwhile.all)
  with_server(() => {
    chief = chief_of_small_fleet()
    id = add_draft(chief, Bulletin { ..sample("PUMP"), fits: ["PUMP-2"] })
    forbid(chief, ["PUMP-2", "SEAL"])
    seal = add_draft(chief, Bulletin { ..sample("SEAL"), fits: ["SEAL"] })
    reply = publish_during(chief, [id], () => match meanwhile {
      :unit_recorded => add_unit(chief, 2, "NORTH", ["SEAL"])
      :bulletin_published => expect chief.post("/publications", proposal_of([seal])).status() == 201
    })

    expect reply.status() == 409 and reply.text_at("error") == "refused"
    expect reply.json_at("verdict") == chief.get("/trial?draft={id}").json_at("verdict")
    expect chief.get("/bulletins/PUMP").status() == 404
  })
}

test "a correction that's saved first can let a publication through" with scenarios {
  with_server(() => {
    chief = chief_of_small_fleet()
    cure = scenes.correction(chief, 1, "NORTH", ["GEAR-1"], [])
    reply = publish_during(chief, [add_draft(chief, first_gear())], () => {
      expect chief.put("/units/1", cure).status() == 200
    })

    expect reply.status() == 201
  })
}

test "a publication outlasts a change to another draft, but not to its own" with scenarios {
  with_server(() => {
    chief = chief_of_small_fleet()
    (first, second) = (add_draft(chief, sample("A")), add_draft(chief, sample("B")))
    expect publish_during(chief, [first], () => _ = add_draft(chief, sample("C"))).status() == 201

    rewrite = json.object().put("version", 1).put("bulletin", first_gear()).finish()
    reply = publish_during(chief, [second], () => _ = chief.put("/drafts/{second}", rewrite))
    expect reply.text_at("error") == "stale_version"
  })
}

test "work that's recorded during a trial doesn't stop the publication" with scenarios {
  with_server(() => {
    chief = chief_of_small_fleet()
    expect scenes.publish(chief, [new_shaft()]).status() == 201
    (north, id) = (scenes.log_in("north"), add_draft(chief, sample("A")))
    reply = publish_during(chief, [id], () => {
      expect scenes.record_work(north, 1, "SHAFT").status() == 200
    })

    expect reply.status() == 201
    expect north.get("/units/1").json_at("done") == `["SHAFT"]`
  })
}

// Unit 7 has the old gear alone, so the new one would pass.
test "a correction counts as wholly before a publication, or wholly after it" with scenarios {
  with_server(() => {
    chief = hire("cho", :chief_engineer)
    _ = add_operator("north")
    add_unit(chief, 7, "NORTH", ["GEAR-1"])
    forbid(chief, ["GEAR-2", "SHAFT-1"])
    id = add_draft(chief, first_gear())
    correction = scenes.correction(chief, 7, "NORTH", ["GEAR-1", "SHAFT-1"], [])
    (reply, corrected) = simulate(
      only: [],
      () => tasks.all(
        () => chief.post("/publications", proposal_of([id])),
        () => chief.put("/units/7", correction).status(),
      ),
    )

    expect corrected == 200
    if reply.status() == 201 {
      expect chief.get("/units/7").text_at("plan.held.0.number") == "SB-1"
    } else {
      expect reply.status() == 409 and reply.text_at("error") == "refused"
      expect reply.int_at("verdict.units.0.serial") == 7
      expect reply.text_at("verdict.units.0.problem.kind") == "would_create_forbidden"
      expect chief.get("/drafts/{id}").status() == 200
    }
  })
}

test "work counts as wholly before its bulletin is replaced, or wholly after" with scenarios {
  with_server(() => {
    (chief, north) = (chief_of_small_fleet(), scenes.log_in("north"))
    expect scenes.publish(chief, [Bulletin { ..sample("SB-1"), fits: ["PLATE-1"] }]).status() == 201
    id = add_draft(chief, Bulletin { ..sample("SB-1A", replaces: ["SB-1"]), fits: ["PLATE-2"] })
    (published, work) = simulate(
      only: [],
      () => tasks.all(
        () => chief.post("/publications", proposal_of([id])).status(),
        () => scenes.record_work(north, 1, "SB-1"),
      ),
    )

    unit = north.get("/units/1")
    expect published == 201
    expect unit.int_at("plan.ready.size") == 1 and unit.text_at("plan.ready.0.number") == "SB-1A"
    if work.status() == 200 {
      expect unit.json_at("done") == `["SB-1"]`
    } else {
      expect work.status() == 409 and work.text_at("error") == "not_due"
      expect unit.json_at("done") == "[]"
    }
  })
}

// An ordinary request may take 30 s, and 512 of those may run at once.
test "changes to units outwait a slow publication, and reads don't wait for either" with scenarios {
  set_time_limit(2m)
  with_server(() => {
    chief = chief_of_small_fleet().with_timeout(10m)
    id = add_draft(chief, sample("A"))
    set_disk_fault(:slow(2m))
    _ = tasks.all(
      () => {
        _ = tasks.sleep(2s)
        set_disk_fault(:ok)
        expect chief.with_timeout(1s).get("/units").int_at("items.size") == 1
      },
      () => expect chief.post("/publications", proposal_of([id])).status() == 201,
      () => {
        _ = tasks.sleep(1s)
        _ = tasks.map_index(700, max_tasks: 700, at => add_unit(chief, at + 2, "NORTH", ["CASE"]))
      },
    )

    expect chief.get("/trial").text_at("verdict.kind") == "passed"
    expect chief.get("/units/701").status() == 200
  })
}

test "a trial with a misspelt name in its query is refused" with scenarios {
  with_server(() => {
    (chief, north) = (chief_of_small_fleet(), scenes.log_in("north"))
    id = add_draft(chief, first_gear())
    expect chief.get("/trial?draft={id}").text_at("verdict.kind") == "units_at_risk"
    for query in ["drafts={id}", "Draft={id}", id, "draft={id}&drafts={id}"] {
      reply = chief.get("/trial?{query}")
      expect reply.status() == 400 and reply.text_at("error") == "bad_request"
      expect north.get("/trial?{query}").status() == 403
      expect anonymous().get("/trial?{query}").status() == 401
    }

    today = chief.get("/trial")
    expect today.text_at("verdict.kind") == "passed" and today.json_at("drafts") == "[]"
  })
}

test "a trial reports on a draft each time that it's named, up to 50 times" with scenarios {
  scenes.with_published([], (chief, _) => {
    named = "draft={add_draft(chief, samples.second_gear())}&"
    report = chief.get("/trial?{named.repeat(2)}")
    expect report.json_at("verdict")
      == `{"kind":"flawed_draft","draft":"SB-2","flaw":{"kind":"number_taken"}}`
    expect report.int_at("drafts.size") == 2
    for at in 0..2 {
      expect report.json_at("drafts.{at}.effect.due_on") == "[7]"
      expect report.json_at("drafts.{at}.unknown_parts") == `["GEAR-2","GEAR-3"]`
      expect report.json_at("drafts.{at}.nothing_to_remove") == "[]"
    }

    expect chief.get("/trial?{named.repeat(50)}").status() == 200
    expect chief.get("/trial?{named.repeat(51)}").status() == 400
  })
}

// A query for a trial, whose names may be right, wrong or nearly right.
type QueryName = draft | encoded_draft | other(Text) | around_draft(Text, Text)
type QueryValue = the_id | nothing | no_equals_sign
type Query = List<(QueryName, QueryValue)> where it.size <= 4

fn QueryName.decoded(self) -> Text {
  match self {
    :draft | :encoded_draft => "draft"
    :other(name) => name
    :around_draft(before, after) => "{before}draft{after}"
  }
}

fn pair_text(name: QueryName, value: QueryValue, id: Str) -> Text {
  sent = if name is :encoded_draft { "%64raft" } else { name.decoded().percent_encode() }
  match value {
    :the_id => "{sent}={id}"
    :nothing => "{sent}="
    :no_equals_sign => sent
  }
}

test "a trial gives a verdict only if all of its query was understood" (query: Query)
    with scenarios {
  set_time_limit(2m)
  with_server(() => {
    chief = chief_of_small_fleet()
    id = add_draft(chief, first_gear())
    reply = chief.get("/trial?{query.map(((name, value)) => pair_text(name, value, id)).join("&")}")

    // There's nothing between two `&`s in a row, not even a name.
    pairs = query.filter(((name, value)) => not pair_text(name, value, id).is_empty())
    if pairs.any(((name, _)) => name.decoded() != "draft") {
      expect reply.status() == 400 and reply.text_at("error") == "bad_request"
    } else if pairs.any(((_, value)) => value is not :the_id) {
      expect reply.status() == 404
    } else {
      expect reply.int_at("drafts.size") == pairs.size
      expect (reply.text_at("verdict.kind") == "passed") == pairs.is_empty()
    }
  })
}

fn unknown_parts(chief: TestClient, ids: List<Text>) -> List<Text> {
  report = chief.get("/trial?draft={ids.join("&draft=")}")
  List.filled_by(ids.size, at => report.json_at("drafts.{at}.unknown_parts"))
}

test "a trial points out a mistyped part, which stops nothing" with scenarios {
  with_server(() => {
    chief = chief_of_small_fleet()
    expect unknown_parts(chief, [add_draft(chief, first_gear())]) == ["[]"]

    id = add_draft(chief, Bulletin { ..first_gear(), fits: ["GEAR2"] })
    expect unknown_parts(chief, [id]) == [`["GEAR2"]`]
    expect chief.get("/trial?draft={id}").text_at("verdict.kind") == "passed"
    expect chief.post("/publications", proposal_of([id])).status() == 201
  })
}

test "a draft makes no part known, and a published bulletin does for good" with scenarios {
  with_server(() => {
    chief = chief_of_small_fleet()
    seal =
      add_draft(chief, Bulletin { ..sample("SB-3"), removes: ["SEAL1"], fits: ["SHIM-1", "SEAL1"] })
    shim = add_draft(chief, Bulletin { ..sample("SB-4"), fits: ["SHIM-1"] })
    expect unknown_parts(chief, [seal, shim]) == [`["SEAL1","SHIM-1"]`, `["SHIM-1"]`]

    expect chief.post("/publications", proposal_of([shim])).status() == 201
    expect unknown_parts(chief, [seal]) == [`["SEAL1"]`]

    expect scenes.publish(chief, [cancellation("SB-4A", "SB-4")]).status() == 201
    expect unknown_parts(chief, [seal]) == [`["SEAL1"]`]
  })
}

test "a revision that forgets a deadline is refused" with scenarios {
  scenes.with_overhaul((chief, _) => {
    forgetful = Bulletin {
      ..samples.overhaul()[3],
      number: "SB-4A",
      replaces: ["SB-4"],
      comply_by: none,
    }

    report = chief.get("/trial?draft={add_draft(chief, forgetful)}")
    expect report.text_at("verdict.kind") == "flawed_draft"
    expect report.json_at("verdict.flaw") == `{"kind":"drops_deadline","bulletin":"SB-4"}`

    refused = scenes.publish(chief, [forgetful])
    expect refused.status() == 409 and refused.text_at("error") == "refused"
    expect scenes.publish(chief, [Bulletin { ..forgetful, comply_by: samples.date("2099-09-01") }])
        .status()
      == 201
  })
}

test "a revision that forgets its parts is refused, but a cancellation needs none" with scenarios {
  scenes.with_published([first_gear(), samples.second_gear(), samples.new_seal()], (chief, _) => {
    forgetful = sample("SB-1A", replaces: ["SB-1"])
    scenes.expect_refusal(
      chief,
      [forgetful],
      `{"kind":"flawed_draft","draft":"SB-1A","flaw":{"kind":"drops_parts","bulletin":"SB-1"}}`,
    )

    expect scenes.try_out(chief, [cancellation("SB-1A", "SB-1")]).text_at("verdict.kind")
      == "passed"
  })
}
