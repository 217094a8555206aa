import json
import tasks
import server/scenarios { kill, Reply, start }
import ./bulletin { Bulletin, Credit }
import ./samples { first_gear, revision, sample }
import ./scenes {
  add_operator, add_unit, forbid, hire, publish, record_work, with_overhaul, with_server,
}

fn refusal(reply: Reply) -> Text {
  expect reply.status() == 409
  reply.text_at("error")
}

test "an operator records its own work, in order, and the parts change" with scenarios {
  with_server(() => {
    (chief, north) = (hire("cho", :chief_engineer), add_operator("north"))
    add_unit(chief, 1, "NORTH", ["GEAR-1", "SHAFT"])
    expect publish(chief, [first_gear(), sample("SB-2", requires: ["SB-1"])]).status() == 201
    expect record_work(add_operator("south"), 1, "SB-1").status() == 404
    expect refusal(record_work(north, 1, "SB-2")) == "out_of_order"

    after = record_work(north, 1, "SB-1")
    expect after.json_at("parts") == `["GEAR-2","SHAFT"]` and after.json_at("done") == `["SB-1"]`
    expect after.text_at("plan.ready.0.number") == "SB-2"
    expect refusal(record_work(north, 1, "SB-1")) == "not_due"
  })
}

test "work is held once it would create a combination that's newly forbidden" with scenarios {
  with_server(() => {
    (chief, north) = (hire("cho", :chief_engineer), add_operator("north"))
    add_unit(chief, 1, "NORTH", ["GEAR-1", "SHAFT"])
    expect publish(chief, [first_gear()]).status() == 201
    forbid(chief, ["GEAR-2", "SHAFT"])
    expect north.get("/units/1").text_at("plan.held.0.number") == "SB-1"
    expect refusal(record_work(north, 1, "SB-1")) == "held"
  })
}

test "credit lasts only as long as each revision repeats it" with scenarios {
  with_server(() => {
    (chief, north) = (hire("cho", :chief_engineer), add_operator("north"))
    add_unit(chief, 1, "NORTH", ["GEAR-1"])
    expect publish(chief, [first_gear()]).status() == 201
    expect record_work(north, 1, "SB-1").status() == 200

    second = Bulletin { ..revision("SB-1A", [first_gear()]), credits: [Credit { work: ["SB-1"] }] }
    expect publish(chief, [second]).status() == 201
    expect north.get("/units/1").json_at("plan.ready") == "[]"
    expect north.get("/units/1").json_at("plan.credited")
      == `[{"number":"SB-1A","title":"A change"}]`

    third = Bulletin { ..revision("SB-1B", [second]), credits: [Credit { work: ["SB-1A"] }] }
    expect publish(chief, [third]).status() == 201
    expect north.get("/units/1").text_at("plan.ready.0.number") == "SB-1B"
    expect north.get("/units/1").json_at("plan.credited") == "[]"
    expect refusal(record_work(north, 1, "SB-1A")) == "not_due"
  })
}

test "work may go ahead of its turn, unless it must wait" with scenarios {
  with_overhaul((_, north) => {
    expect refusal(record_work(north, 7, "SB-4")) == "out_of_order"
    for number in ["SB-2", "SB-4"] { expect record_work(north, 7, number).status() == 200 }
    expect refusal(record_work(north, 7, "SB-5")) == "out_of_order"
    for number in ["SB-3", "SB-5"] { expect record_work(north, 7, number).status() == 200 }

    kill()
    start([])
    unit = north.get("/units/7")
    expect unit.int_at("plan.ready.size") == 1 and unit.text_at("plan.ready.0.number") == "SB-1"
    expect record_work(north, 7, "SB-1").json_at("parts")
      == `["GEAR-2","PLATE-2","SEAL-3","SHAFT-2"]`
  })
}

test "a held bulletin can't go ahead, even if it waits for none" with scenarios {
  with_overhaul((chief, north) => {
    forbid(chief, ["PLATE-2", "SEAL-2"])
    expect record_work(north, 7, "SB-2").status() == 200
    for number in ["SB-3", "SB-4", "SB-5"] {
      expect refusal(record_work(north, 7, number)) == "held"
    }
  })
}

test "jobs that are sent at the same time are all kept, and none passes one that it waits for"
    with scenarios {
  with_overhaul((_, north) => {
    numbers: List<Text> = ["SB-4", "SB-3", "SB-2", "SB-1"]
    statuses =
      simulate(only: [], () => tasks.map(numbers, number => record_work(north, 7, number).status()))
    expect statuses[1..] == [200, 200, 200]

    unit = north.get("/units/7")
    done = json.decode<List<Text>>(unit.json_at("done"))
    if statuses[0] == 200 {
      expect unit.json_at("parts") == `["GEAR-2","PLATE-2","SEAL-2","SHAFT-2"]`
      expect done.filter(number => number is "SB-2" | "SB-4") == ["SB-2", "SB-4"]
    } else {
      expect statuses[0] == 409 and done.sorted() == ["SB-1", "SB-2", "SB-3"]
      expect unit.json_at("parts") == `["GEAR-1","PLATE-2","SEAL-2","SHAFT-2"]`
    }
  })
}
