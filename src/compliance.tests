import server/scenarios { anonymous, move_clock }
import ./bulletin { Bulletin, Credit }
import ./samples { date, original_parts, overhaul, revision, sample, today }
import ./scenes {
  add_draft, add_operator, add_unit, forbid, log_in, publish, record_work, with_overhaul,
}

fn counts_json(done: Int, credited: Int, outstanding: Int, overdue: Int) -> Text {
  json.object()
    .put("done", done)
    .put("credited", credited)
    .put("outstanding", outstanding)
    .put("overdue", overdue)
    .finish()
}

test "compliance counts all the units that the caller may see, and lists those outstanding"
    with scenarios {
  with_overhaul((chief, north) => {
    south = add_operator("south")
    add_unit(chief, 8, "NORTH", original_parts)
    for serial in [9, 10, 200] { add_unit(chief, serial, "SOUTH", original_parts) }
    expect record_work(north, 8, "SB-1").status() == 200
    revision = Bulletin {
      ..overhaul()[0],
      number: "SB-1A",
      replaces: ["SB-1"],
      credits: [Credit { work: ["SB-1"] }],
      comply_by: date("2020-01-01"),
    }

    expect publish(chief, [revision]).status() == 201
    expect record_work(south, 9, "SB-1A").status() == 200

    path = "/bulletins/SB-1A/compliance"
    seventh = `{"serial":7,"operator":"NORTH","held":false,"waits_for":null}`
    tenth = `{"serial":10,"operator":"SOUTH","held":false,"waits_for":null}`
    whole = chief.get(path)
    expect whole.json_at("items") == "[{seventh},{tenth}]" and whole.json_at("next") == "null"

    first = chief.get("{path}?limit=1")
    second = chief.get("{path}?limit=1&from={first.text_at("next")}")
    expect first.json_at("items") == "[{seventh}]"
    expect second.json_at("items") == "[{tenth}]" and second.json_at("next") == "null"
    for page in [whole, first, second] { expect page.json_at("counts") == counts_json(1, 1, 2, 2) }
    expect chief.get("{path}?from=nonsense").body == whole.body

    own = north.get("{path}?limit=1")
    expect own.json_at("counts") == counts_json(0, 1, 1, 1)
    expect own.json_at("items") == "[{seventh}]" and own.json_at("next") == "null"
  })
}

test "compliance leaves out a unit that the bulletin doesn't cover, even if it was done there"
    with scenarios {
  scenes.with_published([samples.first_gear()], (chief, _) => {
    outside = `{"serial":200,"operator":"NORTH","parts":["GEAR-2"],"done":["SB-1"]}`
    expect chief.post("/units", outside).status() == 201
    expect chief.get("/bulletins/SB-1/compliance").json_at("counts") == counts_json(0, 0, 1, 0)
  })
}

test "compliance is only for a bulletin in force, and never for an admin" with scenarios {
  with_overhaul((chief, north) => {
    expect publish(chief, [revision("SB-1A", overhaul()[..1])]).status() == 201
    _ = add_draft(chief, sample("SB-9"))
    for client in [chief, north] {
      replaced = client.get("/bulletins/SB-1/compliance")
      expect replaced.status() == 409 and replaced.text_at("error") == "replaced"
      expect client.get("/bulletins/SB-9/compliance").status() == 404
    }

    for number in ["SB-1", "SB-1A", "SB-9"] {
      expect log_in("root").get("/bulletins/{number}/compliance").status() == 403
      expect anonymous().get("/bulletins/{number}/compliance").status() == 401
    }
  })
}

test "compliance says whether the bulletin is held on a unit, and what it waits for"
    with scenarios {
  with_overhaul((chief, north) => {
    path = "/bulletins/SB-4/compliance"
    expect chief.get(path).json_at("items")
      == `[{"serial":7,"operator":"NORTH","held":false,"waits_for":"SB-2"}]`

    forbid(chief, ["PLATE-2", "SEAL-2"])
    expect record_work(north, 7, "SB-2").status() == 200
    expect chief.get(path).json_at("items")
      == `[{"serial":7,"operator":"NORTH","held":true,"waits_for":null}]`
  })
}

test "a unit is counted as overdue from midnight UTC" with scenarios {
  with_overhaul((chief, _) => {
    expect publish(chief, [Bulletin { ..sample("SB-6"), comply_by: today }]).status() == 201
    for (by, overdue) in [(14h + 55m, 0), (5m, 1)] {
      move_clock(by)  // A scene starts just after 09:00.
      expect log_in("north").get("/bulletins/SB-6/compliance").json_at("counts")
        == counts_json(0, 0, 1, overdue)
    }
  })
}
