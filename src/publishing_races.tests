// What happens when the records change while a publication is being tried.
import json
import tasks
import server/scenarios { set_disk_fault }
import ./bulletin { Bulletin }
import ./samples { first_gear, new_shaft, sample }
import ./scenes {
  add_draft, add_operator, add_unit, chief_of_small_fleet, forbid, hire, proposal_of,
  publish_during, with_server,
}

test "a publication has to be sent again if a combination lands during its trial" with scenarios {
  with_server(() => {
    chief = chief_of_small_fleet()
    id = add_draft(chief, Bulletin { ..sample("PUMP"), fits: ["PUMP-2"] })
    reply = publish_during(chief, [id], () => forbid(chief, ["PUMP-2", "GEAR-1"]))
    expect reply.status() == 409 and reply.text_at("error") == "records_changed"
    expect chief.get("/bulletins/PUMP").status() == 404
    expect chief.post("/publications", proposal_of([id])).text_at("error") == "refused"
  })
}

test "a refusal isn't given for a combination that's allowed again during the trial"
    with scenarios {
  with_server(() => {
    chief = chief_of_small_fleet()
    (id, combination) =
      (add_draft(chief, first_gear()), chief.get("/forbidden").text_at("items.0.id"))
    reply = publish_during(chief, [id], () => _ = chief.delete("/forbidden/{combination}"))
    expect reply.status() == 409 and reply.text_at("error") == "records_changed"
    expect chief.post("/publications", proposal_of([id])).status() == 201
  })
}

type Meanwhile = unit_recorded | bulletin_published

test "a unit or a bulletin that's saved first can get a publication refused" with scenarios {
  meanwhile = each(Meanwhile.all)
  with_server(() => {
    chief = chief_of_small_fleet()
    id = add_draft(chief, Bulletin { ..sample("PUMP"), fits: ["PUMP-2"] })
    forbid(chief, ["PUMP-2", "SEAL"])
    seal = add_draft(chief, Bulletin { ..sample("SEAL"), fits: ["SEAL"] })
    reply = publish_during(chief, [id], () => match meanwhile {
      :unit_recorded => add_unit(chief, 2, "NORTH", ["SEAL"])
      :bulletin_published => expect chief.post("/publications", proposal_of([seal])).status() == 201
    })

    expect reply.status() == 409 and reply.text_at("error") == "refused"
    expect reply.json_at("verdict") == chief.get("/trial?draft={id}").json_at("verdict")
    expect chief.get("/bulletins/PUMP").status() == 404
  })
}

test "a correction that's saved first can let a publication through" with scenarios {
  with_server(() => {
    chief = chief_of_small_fleet()
    cure = scenes.correction(chief, 1, "NORTH", ["GEAR-1"], [])
    reply = publish_during(chief, [add_draft(chief, first_gear())], () => {
      expect chief.put("/units/1", cure).status() == 200
    })

    expect reply.status() == 201
  })
}

test "a publication outlasts a change to another draft, but not to its own" with scenarios {
  with_server(() => {
    chief = chief_of_small_fleet()
    (first, second) = (add_draft(chief, sample("A")), add_draft(chief, sample("B")))
    expect publish_during(chief, [first], () => _ = add_draft(chief, sample("C"))).status() == 201

    rewrite = json.object().put("version", 1).put("bulletin", first_gear()).finish()
    reply = publish_during(chief, [second], () => _ = chief.put("/drafts/{second}", rewrite))
    expect reply.text_at("error") == "stale_version"
  })
}

test "work that's recorded during a trial doesn't stop the publication" with scenarios {
  with_server(() => {
    chief = chief_of_small_fleet()
    expect scenes.publish(chief, [new_shaft()]).status() == 201
    (north, id) = (scenes.log_in("north"), add_draft(chief, sample("A")))
    reply = publish_during(chief, [id], () => {
      expect scenes.record_work(north, 1, "SHAFT").status() == 200
    })

    expect reply.status() == 201
    expect north.get("/units/1").json_at("done") == `["SHAFT"]`
  })
}

// Unit 7 has the old gear alone, so the new one would pass.
test "a correction counts as wholly before a publication, or wholly after it" with scenarios {
  with_server(() => {
    chief = hire("cho", :chief_engineer)
    _ = add_operator("north")
    add_unit(chief, 7, "NORTH", ["GEAR-1"])
    forbid(chief, ["GEAR-2", "SHAFT-1"])
    id = add_draft(chief, first_gear())
    correction = scenes.correction(chief, 7, "NORTH", ["GEAR-1", "SHAFT-1"], [])
    (reply, corrected) = simulate(
      only: [],
      () => tasks.all(
        () => chief.post("/publications", proposal_of([id])),
        () => chief.put("/units/7", correction).status(),
      ),
    )

    expect corrected == 200
    if reply.status() == 201 {
      expect chief.get("/units/7").text_at("plan.held.0.number") == "SB-1"
    } else {
      expect reply.status() == 409 and reply.text_at("error") == "refused"
      expect reply.int_at("verdict.units.0.serial") == 7
      expect reply.text_at("verdict.units.0.problem.kind") == "would_create_forbidden"
      expect chief.get("/drafts/{id}").status() == 200
    }
  })
}

test "work counts as wholly before its bulletin is replaced, or wholly after" with scenarios {
  with_server(() => {
    (chief, north) = (chief_of_small_fleet(), scenes.log_in("north"))
    expect scenes.publish(chief, [Bulletin { ..sample("SB-1"), fits: ["PLATE-1"] }]).status() == 201
    id = add_draft(chief, Bulletin { ..sample("SB-1A", replaces: ["SB-1"]), fits: ["PLATE-2"] })
    (published, work) = simulate(
      only: [],
      () => tasks.all(
        () => chief.post("/publications", proposal_of([id])).status(),
        () => scenes.record_work(north, 1, "SB-1"),
      ),
    )

    unit = north.get("/units/1")
    expect published == 201
    expect unit.int_at("plan.ready.size") == 1 and unit.text_at("plan.ready.0.number") == "SB-1A"
    if work.status() == 200 {
      expect unit.json_at("done") == `["SB-1"]`
    } else {
      expect work.status() == 409 and work.text_at("error") == "not_due"
      expect unit.json_at("done") == "[]"
    }
  })
}

// An ordinary request may take 30 s, and 512 of those may run at once.
test "changes to units outwait a slow publication, and reads don't wait for either" with scenarios {
  set_time_limit(2m)
  with_server(() => {
    chief = chief_of_small_fleet().with_timeout(10m)
    id = add_draft(chief, sample("A"))
    set_disk_fault(:slow(2m))
    _ = tasks.all(
      () => {
        _ = tasks.sleep(2s)
        set_disk_fault(:ok)
        expect chief.with_timeout(1s).get("/units").int_at("items.size") == 1
      },
      () => expect chief.post("/publications", proposal_of([id])).status() == 201,
      () => {
        _ = tasks.sleep(1s)
        _ = tasks.map_index(700, max_tasks: 700, at => add_unit(chief, at + 2, "NORTH", ["CASE"]))
      },
    )

    expect chief.get("/trial").text_at("verdict.kind") == "passed"
    expect chief.get("/units/701").status() == 200
  })
}
