import server/scenarios { move_clock, TestClient }
import ./bulletin { Credit, Release }
import ./samples { cancellation, date, gearbox, numbers_of, overhaul, sample, serials, today }
import ./scenes { forbid, jobs_in, publish, record_work, with_overhaul }

test "a plan has what's still due, in order, and what's credited" {
  planner = Planner(
    [
      sample("A"),
      sample("B"),
      Bulletin { ..sample("C"), serials: serials(2, 2) },
      sample("D"),
      Bulletin { ..sample("A2", replaces: ["A"]), credits: [Credit { work: ["A"] }] },
    ],
    [],
  )
  expect numbers_of(planner.plan_for(gearbox(2), today).ready) == "A2 B C D"

  plan = planner.plan_for(gearbox(1, done: ["A", "B"]), today)
  expect numbers_of(plan.ready) == "D"
    and plan.credited == [Entry { number: "A2", title: "A change" }]
}

test "a step that has become unsafe is held, with all that come after it" {
  fretting = samples.fretting(["GEAR", "SHAFT"])
  planner =
    Planner([sample("A"), Bulletin { ..sample("B"), fits: ["GEAR"] }, sample("C")], [fretting])
  plan = planner.plan_for(gearbox(1, ["SHAFT"]), today)
  expect numbers_of(plan.ready) == "A" and numbers_of(plan.held) == "B C"
  expect plan.problem is some(:would_create_forbidden(_)) and plan.forbidden_now == []
  expect planner.plan_for(gearbox(1, ["SHAFT", "GEAR"]), today).forbidden_now == [fretting]
}

test "a release is shown until a later revision covers the gearbox again" {
  release = Release { serials: serials(51, 100), reason: "Built right" }
  published: List<Bulletin> = [
    sample("A"),
    Bulletin { ..sample("A2", replaces: ["A"]), serials: serials(1, 50), releases: [release] },
    Bulletin { ..sample("A3", replaces: ["A2"]), serials: serials(1, 60) },
  ]
  planner = Planner(published, [])
  expect planner.plan_for(gearbox(61), today).released
    == [Notice { by: "A2", replaces: ["A"], reason: "Built right" }]
  expect planner.plan_for(gearbox(each(50, 60, 101)), today).released == []
}

test "a release that was withdrawn isn't shown again beside a later one" {
  mistaken = Release { serials: serials(51, 100), reason: "Built right" }
  scrapped = Release { serials: serials(51, 100), reason: "Out of service" }
  published: List<Bulletin> = [
    sample("A"),
    Bulletin { ..sample("A2", replaces: ["A"]), serials: serials(1, 50), releases: [mistaken] },
    sample("A3", replaces: ["A2"]),
    Bulletin { ..sample("A4", replaces: ["A3"]), serials: serials(1, 50), releases: [scrapped] },
  ]
  expect Planner(published, []).plan_for(gearbox(51), today).released
    == [Notice { by: "A4", replaces: ["A3"], reason: "Out of service" }]
}

// Describes each job in one of the unit's lists as "number comply_by waits_for do_by", with "-" for
// null.
fn rows(client: TestClient, serial: Int, list: Str = "ready") -> List<Text> {
  jobs_in(client.get("/units/{serial}"), "plan.{list}").map(job => {
    [job.number, day(job.comply_by), job.waits_for else "-", day(job.do_by)].join(" ")
      + if job.overdue { " overdue" } else { "" }
  })
}

fn day(deadline: Date?) -> Text { deadline.map(each => each.text()) else "-" }

test "routine work that blocks an urgent job shows the urgent date" with scenarios {
  with_overhaul((_, north) => {
    expect rows(north, 7) == [
      "SB-1 - - -",
      "SB-2 2099-12-31 - 2098-06-30",
      "SB-3 - - 2098-06-30",
      "SB-4 2099-03-01 SB-2 2098-06-30",
      "SB-5 2098-06-30 SB-3 2098-06-30",
    ]
  })
}

test "held jobs wait, and pass on their deadlines, as ready ones do" with scenarios {
  with_overhaul((chief, north) => {
    forbid(chief, ["PLATE-2", "SEAL-2"])
    expect rows(north, 7) == ["SB-1 - - 2098-06-30", "SB-2 2099-12-31 - 2098-06-30"]
    expect rows(north, 7, "held") == [
      "SB-3 - SB-1 2098-06-30",
      "SB-4 2099-03-01 SB-2 2098-06-30",
      "SB-5 2098-06-30 SB-1 2098-06-30",
    ]

    expect record_work(north, 7, "SB-2").status() == 200
    expect rows(north, 7, "held")[1] == "SB-4 2099-03-01 - 2098-06-30"
  })
}

fn third_plate(comply_by: Date) -> Bulletin {
  Bulletin { ..sample("SB-6"), removes: ["PLATE-2"], fits: ["PLATE-3"], comply_by }
}

test "a job is overdue only by its own deadline, which stops nothing" with scenarios {
  with_overhaul((chief, north) => {
    expect publish(chief, [third_plate(date("2020-01-01"))]).status() == 201
    expect rows(north, 7).first() == "SB-1 - - 2020-01-01"
    expect rows(north, 7).last() == "SB-6 2020-01-01 SB-1 2020-01-01 overdue"
    for number in ["SB-1", "SB-6"] { expect record_work(north, 7, number).status() == 200 }
  })
}

test "a job becomes overdue at midnight UTC, in every reply that has a plan" with scenarios {
  with_overhaul((chief, _) => {
    expect publish(chief, [third_plate(today)]).status() == 201
    for (by, number, overdue) in [(14h + 55m, "SB-1", "false"), (5m, "SB-2", "true")] {
      move_clock(by)  // A scene starts just after 09:00.
      north = scenes.log_in("north")
      worked = record_work(north, 7, number)
      last = "plan.ready.{worked.int_at("plan.ready.size") - 1}.overdue"
      expect worked.json_at(last) == overdue
      expect north.get("/units/7").json_at(last) == overdue
      expect north.get("/units").json_at("items.0.{last}") == overdue
    }
  })
}

test "a revision or a cancellation moves the dates of the work before it" with scenarios {
  with_overhaul((chief, north) => {
    later = Bulletin {
      ..overhaul()[3],
      number: "SB-4A",
      replaces: ["SB-4"],
      comply_by: date("2099-09-01"),
    }

    expect publish(chief, [later]).status() == 201
    expect rows(north, 7)[3] == "SB-4A 2099-09-01 SB-2 2098-06-30"

    expect publish(chief, [cancellation("SB-5A", "SB-5")]).status() == 201
    expect rows(north, 7) == [
      "SB-1 - - -",
      "SB-2 2099-12-31 - 2099-09-01",
      "SB-3 - - -",
      "SB-4A 2099-09-01 SB-2 2099-09-01",
    ]
  })
}
