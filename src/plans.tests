import ./bulletin { Credit, Release }
import ./samples { gearbox, sample, serials }

fn numbers(entries: [Entry]) -> Text { entries.map(entry => entry.number).join(" ") }

test "a plan has what's still due, in order, and what's credited" {
  planner = Planner(
    [
      sample("A"),
      sample("B"),
      Bulletin { ..sample("C"), serials: serials(2, 2) },
      sample("D"),
      Bulletin { ..sample("A2", replaces: ["A"]), credits: [Credit { work: ["A"] }] },
    ],
    [],
  )
  expect numbers(planner.plan_for(gearbox(2)).ready) == "A2 B C D"

  plan = planner.plan_for(gearbox(1, done: ["A", "B"]))
  expect numbers(plan.ready) == "D" and numbers(plan.credited) == "A2"
}

test "a step that has become unsafe is held, with all that come after it" {
  fretting = Combination { parts: ["GEAR", "SHAFT"], reason: "They fret" }
  planner =
    Planner([sample("A"), Bulletin { ..sample("B"), fits: ["GEAR"] }, sample("C")], [fretting])
  plan = planner.plan_for(gearbox(1, ["SHAFT"]))
  expect numbers(plan.ready) == "A" and numbers(plan.held) == "B C"
  expect plan.problem is some(:would_create_forbidden(_)) and plan.forbidden_now == []
  expect planner.plan_for(gearbox(1, ["SHAFT", "GEAR"])).forbidden_now == [fretting]
}

test "a release is shown until a later revision covers the gearbox again" {
  release = Release { serials: serials(51, 100), reason: "Built right" }
  published: List<Bulletin> = [
    sample("A"),
    Bulletin { ..sample("A2", replaces: ["A"]), serials: serials(1, 50), releases: [release] },
    Bulletin { ..sample("A3", replaces: ["A2"]), serials: serials(1, 60) },
  ]
  planner = Planner(published, [])
  expect planner.plan_for(gearbox(61)).released
    == [Notice { by: "A2", replaces: ["A"], reason: "Built right" }]
  expect planner.plan_for(gearbox(each(50, 60, 101))).released == []
}

test "a release that was withdrawn isn't shown again beside a later one" {
  mistaken = Release { serials: serials(51, 100), reason: "Built right" }
  scrapped = Release { serials: serials(51, 100), reason: "Out of service" }
  published: List<Bulletin> = [
    sample("A"),
    Bulletin { ..sample("A2", replaces: ["A"]), serials: serials(1, 50), releases: [mistaken] },
    sample("A3", replaces: ["A2"]),
    Bulletin { ..sample("A4", replaces: ["A3"]), serials: serials(1, 50), releases: [scrapped] },
  ]
  expect Planner(published, []).plan_for(gearbox(51)).released
    == [Notice { by: "A4", replaces: ["A3"], reason: "Out of service" }]
}
