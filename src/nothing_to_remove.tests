import server/scenarios { TestClient }
import ./bulletin { Bulletin, Credit }
import ./samples { first_gear, new_seal, revision, sample, second_gear, swapping }
import ./scenes { add_unit, forbid, publish, record_work, try_out, with_published }

// Unit 7 has had both gear changes, unit 8 has just GEAR-1, and unit 9 just GEAR-1B.
fn with_mixed_gears(scene: fn(TestClient)) {
  with_published([first_gear(), second_gear(), new_seal()], (chief, north) => {
    for number in ["SB-1", "SB-2"] { expect record_work(north, 7, number).status() == 200 }
    add_unit(chief, 9, "NORTH", ["GEAR-1B"])
    add_unit(chief, 8, "NORTH", ["GEAR-1"])
    scene(chief)
  })
}

// The verdict's kind, and then each draft's `nothing_to_remove`.
fn tried(chief: TestClient, drafts: List<Bulletin>) -> Text {
  report = try_out(chief, drafts)
  lists = List.filled_by(drafts.size, at => report.json_at("drafts.{at}.nothing_to_remove"))
  "{report.text_at("verdict.kind")} {lists.join(" ")}"
}

fn repeated() -> Bulletin { revision("SB-1A", [first_gear()]) }

test "a trial shows the units where a job has nothing to remove, which stops nothing"
    with scenarios {
  with_mixed_gears(chief => {
    expect tried(chief, [repeated()]) == "passed [7,9]"
    expect tried(chief, [Bulletin { ..repeated(), credits: [Credit { work: ["SB-1"] }] }])
      == "passed [9]"

    // Each unit has GEAR-3 by then.
    fourth_gear = Bulletin { ..sample("SB-5"), removes: ["GEAR-3", "GEAR-9"], fits: ["GEAR-4"] }
    expect tried(chief, [fourth_gear]) == "passed []"
    expect publish(chief, [repeated()]).status() == 201
  })
}

test "only a draft that would be ready, and removes some part, has nothing to remove"
    with scenarios {
  with_mixed_gears(chief => {
    expect tried(chief, [Bulletin { ..sample("SB-5"), fits: ["SHIM"] }]) == "passed []"
    expect tried(chief, [repeated(), revision("SB-1B", [repeated()])]) == "passed [] [7,9]"
    expect tried(chief, [repeated(), sample("SB-3")]) == "flawed_draft [] []"
    expect tried(chief, [Bulletin { ..repeated(), requires: ["SB-1"] }])
      == "circular_prerequisites []"
    expect tried(chief, [Bulletin { ..repeated(), requires: ["SB-3"] }]) == "reverses_order []"

    // Unit 9 is at risk only after the draft's job, and then because of it.
    forbid(chief, ["GEAR-1B", "SEAL-2"])
    expect tried(chief, [repeated()]) == "units_at_risk [7,9]"
    forbid(chief, ["GEAR-1B", "GEAR-2"])
    expect tried(chief, [repeated()]) == "units_at_risk [7]"
  })
}

test "a draft has the parts that the drafts before it would leave" with scenarios {
  with_published([], (chief, _) => {
    add_unit(chief, 9, "NORTH", ["GEAR-1"])
    renewal = swapping("SB-3", "SEAL-1", "SEAL-1")
    expect tried(chief, [first_gear(), second_gear(), renewal]) == "passed [] [] [9]"
    expect tried(chief, [second_gear(), first_gear(), renewal]) == "passed [7,9] [] [9]"
  })
}
