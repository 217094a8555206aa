import server/scenarios { TestClient }
import ./bulletin { Bulletin, Release }
import ./samples { cancellation, first_gear, sample }
import ./scenes { add_operator, add_unit, hire, log_in, publish, with_published, with_server }

test "an operator sees only its own units, and an engineer sees them all" with scenarios {
  with_server(() => {
    (eve, north, south) = (hire("eve", :engineer), add_operator("north"), add_operator("south"))
    for serial in 1..=4 {
      add_unit(eve, serial, if serial == 2 { "SOUTH" } else { "NORTH" }, ["CASE"])
    }

    first = north.get("/units?limit=2")
    expect first.int_at("items.0.serial") == 1 and first.int_at("items.1.serial") == 3
    expect north.get("/units?from={first.text_at("next")}").int_at("items.0.serial") == 4
    expect south.get("/units").int_at("items.size") == 1
    expect south.get("/units/1").body == south.get("/units/99").body
    expect eve.get("/units").int_at("items.size") == 4
    expect log_in("root").get("/units").status() == 403
  })
}

test "a unit is recorded once, for an operator that exists" with scenarios {
  with_server(() => {
    (eve, north) = (hire("eve", :engineer), add_operator("north"))
    body = `{"serial":1,"operator":"NORTH","parts":["GEAR","CASE","GEAR"]}`
    for outsider in [north, log_in("root")] { expect outsider.post("/units", body).status() == 403 }
    expect eve.post("/units", body.replace("NORTH", "NOBODY")).status() == 400
    expect eve.post("/units", body).json_at("parts") == `["CASE","GEAR"]`
    expect eve.post("/units", body).status() == 409
  })
}

test "a correction can transfer a unit, and only a chief removes one" with scenarios {
  with_server(() => {
    (eve, north, south) = (hire("eve", :engineer), add_operator("north"), add_operator("south"))
    add_unit(eve, 1, "NORTH", ["CASE"])
    version = north.get("/units/1").text_at("version")
    sale = json.encode(Correction { version, operator: "SOUTH", parts: ["CASE"], done: [] })
    expect eve.put("/units/1", sale).status() == 200
    expect eve.put("/units/1", sale).status() == 409
    expect north.get("/units/1").status() == 404 and south.get("/units/1").status() == 200

    expect eve.delete("/units/1").status() == 403
    expect hire("cho", :chief_engineer).delete("/units/1").status() == 204
    expect south.get("/units/1").status() == 404
  })
}

fn job_json(number: Str, waits_for: Str) -> Text {
  `{"number":"`
    + number
    + `","title":"A change","comply_by":null,"overdue":false,"waits_for":`
    + waits_for
    + `,"do_by":null}`
}

test "an operator sees the bulletins still due on its units, in order" with scenarios {
  with_server(() => {
    (chief, north) = (hire("cho", :chief_engineer), add_operator("north"))
    add_unit(chief, 1, "NORTH", ["CASE"])
    modified = `{"serial":2,"operator":"NORTH","parts":["CASE"],"done":["B"]}`
    expect chief.post("/units", modified).text_at("error") == "unknown_bulletin"

    expect publish(chief, [sample("B"), sample("A", requires: ["B"])]).status() == 201
    expect chief.post("/units", modified).status() == 201
    expect north.get("/units/1").json_at("plan.ready")
      == "[{job_json("B", "null")},{job_json("A", `"B"`)}]"
    expect north.get("/units").json_at("items.1.plan.ready") == "[{job_json("A", "null")}]"
  })
}

test "an operator is shown why its unit was released, until it's covered again" with scenarios {
  with_server(() => {
    (chief, north) = (hire("cho", :chief_engineer), add_operator("north"))
    for serial in [50, 51] { add_unit(chief, serial, "NORTH", ["CASE"]) }
    narrowed = Bulletin {
      ..sample("A2", replaces: ["A"]),
      serials: samples.serials(1, 50),
      releases: [Release { serials: samples.serials(51, 100), reason: "Built right" }],
    }

    expect publish(chief, [sample("A"), narrowed]).status() == 201
    notices = `[{"by":"A2","replaces":["A"],"reason":"Built right"}]`
    expect north.get("/units/51").json_at("plan.released") == notices
    expect north.get("/units").json_at("items.1.plan.released") == notices
    expect north.get("/units/50").json_at("plan.released") == "[]"

    expect publish(chief, [sample("A3", replaces: ["A2"])]).status() == 201
    expect north.get("/units/51").json_at("plan.released") == "[]"
    expect north.get("/units/51").text_at("plan.ready.0.number") == "A3"
  })
}

test "a unit isn't said to be released from a bulletin that never covered it" with scenarios {
  with_server(() => {
    (chief, north) = (hire("cho", :chief_engineer), add_operator("north"))
    for serial in [100, 101] { add_unit(chief, serial, "NORTH", ["CASE"]) }
    expect publish(chief, [sample("A")]).status() == 201

    release = Release { serials: samples.serials(0, 9_999), reason: "Built with the shim" }
    too_wide = cancellation("A2", "A", [release])
    report = chief.get("/trial?draft={scenes.add_draft(chief, too_wide)}")
    expect publish(chief, [too_wide]).status() == 201
    expect north.get("/units/100").text_at("plan.released.0.by") == "A2"
    expect north.get("/units/101").json_at("plan.released") == "[]"
    expect report.json_at("drafts.0.effect.released") == "[100]"
  })
}

test "a unit that two of one bulletin's releases name is told the first reason" with scenarios {
  with_published([first_gear()], (chief, north) => {
    add_unit(chief, 60, "NORTH", ["GEAR-1"])
    releases = [
      Release { serials: samples.serials(1, 50), reason: "Built right" },
      Release { serials: samples.serials(1, 100), reason: "Scrapped" },
    ]
    expect publish(chief, [cancellation("SB-1A", "SB-1", releases)]).status() == 201
    expect north.get("/units/7").json_at("plan.released")
      == `[{"by":"SB-1A","replaces":["SB-1"],"reason":"Built right"}]`
    expect north.get("/units/60").json_at("plan.released")
      == `[{"by":"SB-1A","replaces":["SB-1"],"reason":"Scrapped"}]`
  })
}

// Follows `next` to the end, and returns the serials on each page.
fn pages_of(client: TestClient, limit: Int) -> List<List<Int>> {
  var pages = List<List<Int>>(), from = ""
  loop {
    page = client.get("/units?limit={limit}&from={from}")
    pages.push(List.filled_by(page.int_at("items.size"), at => page.int_at("items.{at}.serial")))
    if page.json_at("next") == "null" { return pages }
    from = page.text_at("next")
  }
}

test "pages of any size have each of an operator's units once, in order" with scenarios {
  with_server(() => {
    (eve, north, south) = (hire("eve", :engineer), add_operator("north"), add_operator("south"))
    expect pages_of(north, 1) == [[]]

    for serial in [10, 999_999_999_999, 0, 9] { add_unit(eve, serial, "NORTH", ["CASE"]) }
    for serial in [1, 11] { add_unit(eve, serial, "SOUTH", ["CASE"]) }
    expect pages_of(north, 1) == [[0], [9], [10], [999_999_999_999]]
    expect pages_of(north, 3) == [[0, 9, 10], [999_999_999_999]]
    expect pages_of(south, 2) == [[1, 11]]
    expect pages_of(eve, 4) == [[0, 1, 9, 10], [11, 999_999_999_999]]
    for cursor in ["nonsense", "-5"] {
      expect south.get("/units?from={cursor}").body == south.get("/units").body
    }
  })
}

test "a page ends early after units with very many parts" with scenarios {
  with_server(() => {
    (eve, north) = (hire("eve", :engineer), add_operator("north"))
    for serial in 1..=6 {
      add_unit(eve, serial, "NORTH", List.filled_by(10_000, n => "P{n}"))
    }

    expect pages_of(north, 200) == [[1, 2, 3, 4, 5], [6]]
  })
}
