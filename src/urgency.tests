import server/scenarios { TestClient }
import ./bulletin { Bulletin, Number, Parts }
import ./samples { cancellation, date, gearbox, sample, swapping, today }
import ./scenes {
  add_operator, add_unit, forbid, hire, jobs_in, numbers_in, publish, ready, record_work,
  with_overhaul, with_published, work_down,
}

fn due(number: Number, deadline: Str) -> Bulletin {
  Bulletin { ..sample(number), comply_by: date(deadline) }
}

// The numbers of the gearbox's `ready` jobs, by deadline.
fn listed(
  published: List<Bulletin>,
  forbidden: List<Parts> = [],
  unit: Gearbox = gearbox(1),
) -> Text {
  planner = Planner(published, forbidden.map(parts => samples.fretting(parts)))
  samples.numbers_of(plan_for(planner, unit, :deadline, today).ready)
}

test "the earliest deadline comes first, none comes last, and ties keep the plan's order" {
  expect listed([]) == ""
  expect listed([
    sample("Z"),
    due("Y", "9999-12-31"),
    sample("A"),
    due("X", "1969-12-31"),
    due("B", "9999-12-31"),
    due("W", "2027-03-01"),
  ]) == "X W Y B Z A"
}

test "an urgent job brings its prerequisites up with it, and never passes them" {
  published: List<Bulletin> = [
    sample("ROUTINE"),
    due("SOON", "2030-01-01"),
    sample("A"),
    sample("B", requires: ["A"]),
    Bulletin { ..due("URGENT", "2020-01-01"), requires: ["B"] },
    sample("B2", requires: ["A"], replaces: ["B"]),
  ]
  expect listed(published) == "A B2 URGENT SOON ROUTINE"
  expect listed(published, unit: gearbox(1, done: ["B2"])) == "URGENT SOON ROUTINE A"
}

test "an urgent job never passes one that it waits for, even if the wait is needless" {
  published: List<Bulletin> = [
    sample("ROUTINE"),
    Bulletin { ..sample("SHAFT"), removes: ["SHAFT-1"] },
    Bulletin { ..due("GEAR", "2020-01-01"), fits: ["GEAR-2"] },
  ]
  forbidden: List<Parts> = [["GEAR-2", "SHAFT-1"]]
  expect listed(published, forbidden, gearbox(1, ["SHAFT-1"])) == "SHAFT GEAR ROUTINE"
  expect listed(published, forbidden, gearbox(1, ["SHAFT-9"])) == "SHAFT GEAR ROUTINE"
  expect listed(published, forbidden, gearbox(1, ["SHAFT-1", "GEAR-2"])) == "SHAFT GEAR ROUTINE"
  expect listed(published) == "GEAR ROUTINE SHAFT"
}

test "an urgent job doesn't pass one that changes the same part" {
  published: List<Bulletin> = [
    Bulletin { ..sample("FIT"), fits: ["SHIM"] },
    Bulletin { ..due("SWAP", "2020-01-01"), removes: ["SHIM"], fits: ["SPACER"] },
  ]
  expect listed(published, [["SHIM", "SPACER"]]) == "FIT SWAP"
  expect listed(published) == "FIT SWAP"
}

// Through the routes

const old_parts: List<Text> = samples.original_parts + ["PUMP-1"]

// SB-1 to SB-5, none of which waits for another.
fn swaps() -> List<Bulletin> {
  [
    swapping("SB-1", "PLATE-1", "PLATE-2"),
    Bulletin { ..swapping("SB-2", "SHAFT-1", "SHAFT-2"), comply_by: date("2099-12-31") },
    swapping("SB-3", "SEAL-1", "SEAL-2"),
    Bulletin { ..swapping("SB-4", "GEAR-1", "GEAR-2"), comply_by: date("2020-01-01") },
    Bulletin { ..swapping("SB-5", "PUMP-1", "PUMP-2"), comply_by: date("2099-12-31") },
  ]
}

fn with_swaps(scene: fn(TestClient, TestClient)) {
  with_published(swaps(), parts: old_parts, scene)
}

test "a plan is listed by deadline only for those who ask" with scenarios {
  with_swaps(
    (_, north) => for client in [north, hire("eve", :engineer)] {
      (urgent, usual) = (client.get("/units/7?order=deadline"), client.get("/units/7"))
      expect numbers_in(urgent) == "SB-4 SB-2 SB-5 SB-1 SB-3"
      expect jobs_in(urgent).map(job => job.overdue) == [true, false, false, false, false]
      expect numbers_in(usual) == "SB-1 SB-2 SB-3 SB-4 SB-5"
      expect client.get("/units/7?order=plan").body == usual.body
      expect client.get("/units?order=plan").body == client.get("/units").body
    }
  )
}

test "work goes down the list by deadline, and its reply keeps the plan's order" with scenarios {
  with_swaps((_, north) => {
    worked = north.post("/units/7/work?order=deadline", `{"bulletin":"SB-4"}`)
    expect worked.status() == 200 and numbers_in(worked) == "SB-1 SB-2 SB-3 SB-5"
    expect ready(north, 7, "deadline") == "SB-2 SB-5 SB-1 SB-3"
    for number in ["SB-2", "SB-5", "SB-1", "SB-3"] {
      expect record_work(north, 7, number).status() == 200
    }

    for order in Order.all { expect ready(north, 7, order.name) == "" }
  })
}

test "a revision is listed by its own deadline" with scenarios {
  with_swaps((chief, north) => {
    later = Bulletin {
      ..swaps()[1],
      number: "SB-2A",
      replaces: ["SB-2"],
      comply_by: date("2100-06-30"),
    }

    expect publish(chief, [later]).status() == 201
    expect ready(north, 7, "deadline") == "SB-4 SB-5 SB-2A SB-1 SB-3"
  })
}

test "held jobs keep their order, however urgent" with scenarios {
  with_swaps((chief, north) => {
    forbid(chief, ["PLATE-2", "SEAL-2"])
    urgent = north.get("/units/7?order=deadline")
    expect numbers_in(urgent) == "SB-2 SB-1" and numbers_in(urgent, "plan.held") == "SB-3 SB-4 SB-5"
    expect urgent.json_at("plan.problem") == north.get("/units/7").json_at("plan.problem")
  })
}

test "pages by deadline have the same units, and end in the same places" with scenarios {
  with_swaps((chief, north) => {
    _ = add_operator("south")
    add_unit(chief, 3, "NORTH", old_parts)
    add_unit(chief, 5, "SOUTH", old_parts)
    expect record_work(north, 3, "SB-4").status() == 200

    first = north.get("/units?order=deadline&limit=1")
    expect first.int_at("items.size") == 1 and first.int_at("items.0.serial") == 3
    expect numbers_in(first, "items.0.plan.ready") == "SB-2 SB-5 SB-1 SB-3"
    expect first.text_at("next") == north.get("/units?limit=1").text_at("next")

    second = north.get("/units?order=deadline&limit=1&from={first.text_at("next")}")
    expect second.json_at("items") == "[{north.get("/units/7?order=deadline").body}]"
    expect numbers_in(second, "items.0.plan.ready") == "SB-4 SB-2 SB-5 SB-1 SB-3"
    expect second.json_at("next") == "null"
  })
}

test "an unknown order is refused, on just the routes that take one" with scenarios {
  with_swaps((_, north) => {
    for order in ["urgent", "Deadline", "", "plan&order=deadline"] {
      for path in ["/units", "/units/7"] {
        reply = north.get("{path}?order={order}")
        expect reply.status() == 400 and reply.text_at("error") == "bad_request"
      }

      for path in ["/bulletins", "/bulletins/SB-1/compliance"] {
        expect north.get("{path}?order={order}").body == north.get(path).body
      }
    }

    expect add_operator("south").get("/units/7?order=deadline").status() == 404
  })
}

test "a bulletin that's cancelled and brought back has no deadline" with scenarios {
  with_swaps((chief, north) => {
    expect publish(chief, [
      cancellation("SB-4A", "SB-4"),
      Bulletin { ..swaps()[3], number: "SB-4B", replaces: ["SB-4A"], comply_by: none },
    ]).status() == 201
    expect ready(north, 7, "deadline") == "SB-2 SB-5 SB-1 SB-3 SB-4B"
  })
}

test "where deadlines alone would be unsafe, the list can be recorded from the top" with scenarios {
  with_overhaul((_, north) => {
    urgent = north.get("/units/7?order=deadline")
    expect numbers_in(urgent) == "SB-2 SB-3 SB-4 SB-5 SB-1"
    for job in jobs_in(urgent) { expect record_work(north, 7, job.number).status() == 200 }
  })
}

test "an urgent job comes after one that it waits for, so the right gear ends up fitted"
    with scenarios {
  urgent = Bulletin { ..samples.second_gear(), comply_by: date("2020-01-01") }
  with_published([samples.new_seal(), samples.first_gear(), urgent], (_, north) => {
    expect ready(north, 7, "deadline") == "SB-1 SB-2 SB-3"
    expect numbers_in(north.get("/units?order=deadline"), "items.0.plan.ready") == "SB-1 SB-2 SB-3"
    expect numbers_in(north.get("/units/7")) == "SB-3 SB-1 SB-2"
    expect numbers_in(north.get("/units"), "items.0.plan.ready") == "SB-3 SB-1 SB-2"
    expect work_down(north, 7, "deadline") == `["GEAR-3","SEAL-2"]`
  })
}
