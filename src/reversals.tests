import server/scenarios
import ./bulletin { Bulletin }
import ./samples { first_gear, new_seal, revision, second_gear, serials }
import ./scenes { expect_refusal, publish, ready, with_published, work_down }

test "a new prerequisite can't put a job behind one that changes the same part" with scenarios {
  with_published([first_gear(), second_gear(), new_seal()], (chief, north) => {
    delayed = revision("SB-1A", [first_gear()], requires: ["SB-3"])
    expect_refusal(
      chief,
      [delayed],
      `{"kind":"reverses_order","bulletin":"SB-2","ahead_of":"SB-1A"}`,
    )

    following = revision("SB-2A", [second_gear()], requires: ["SB-1"])
    expect publish(chief, [delayed, following]).status() == 201
    expect ready(north, 7) == "SB-3 SB-1A SB-2A"
    expect work_down(north, 7) == `["GEAR-3","SEAL-2"]`
  })
}

test "two jobs may change places if one requires the other" with scenarios {
  with_published([first_gear(), second_gear(), new_seal()], (chief, north) => {
    expect publish(chief, [revision("SB-1A", [first_gear()], requires: ["SB-2"])]).status() == 201
    expect ready(north, 7) == "SB-2 SB-1A SB-3"
  })
}

test "two jobs may change places if they share no serial" with scenarios {
  elsewhere = Bulletin { ..second_gear(), serials: serials(101, 200) }
  with_published([first_gear(), elsewhere, new_seal()], (chief, north) => {
    expect publish(chief, [revision("SB-1A", [first_gear()], requires: ["SB-3"])]).status() == 201
    expect ready(north, 7) == "SB-3 SB-1A"
  })
}

test "a merge can't take a job ahead of one that changes the same part" with scenarios {
  with_published([new_seal(), first_gear(), second_gear()], (chief, north) => {
    merged = revision("SB-4", [new_seal(), second_gear()])
    expect_refusal(chief, [merged], `{"kind":"reverses_order","bulletin":"SB-4","ahead_of":"SB-1"}`)
    expect publish(chief, [Bulletin { ..merged, requires: ["SB-1"] }]).status() == 201
    expect ready(north, 7) == "SB-1 SB-4"
  })
}
