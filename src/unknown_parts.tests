import server/scenarios { TestClient }
import ./samples { cancellation, first_gear, sample }
import ./scenes { add_draft, chief_of_small_fleet, proposal_of, with_server }

fn unknown_in(chief: TestClient, ids: List<Text>) -> List<Text> {
  report = chief.get("/trial?draft={ids.join("&draft=")}")
  List.filled_by(ids.size, at => report.json_at("drafts.{at}.unknown_parts"))
}

test "a trial points out a mistyped part, which stops nothing" with scenarios {
  with_server(() => {
    chief = chief_of_small_fleet()
    expect unknown_in(chief, [add_draft(chief, first_gear())]) == ["[]"]

    id = add_draft(chief, Bulletin { ..first_gear(), fits: ["GEAR2"] })
    expect unknown_in(chief, [id]) == [`["GEAR2"]`]
    expect chief.get("/trial?draft={id}").text_at("verdict.kind") == "passed"
    expect chief.post("/publications", proposal_of([id])).status() == 201
  })
}

test "a draft makes no part known, and a published bulletin does for good" with scenarios {
  with_server(() => {
    chief = chief_of_small_fleet()
    seal =
      add_draft(chief, Bulletin { ..sample("SB-3"), removes: ["SEAL1"], fits: ["SHIM-1", "SEAL1"] })
    shim = add_draft(chief, Bulletin { ..sample("SB-4"), fits: ["SHIM-1"] })
    expect unknown_in(chief, [seal, shim]) == [`["SEAL1","SHIM-1"]`, `["SHIM-1"]`]

    expect chief.post("/publications", proposal_of([shim])).status() == 201
    expect unknown_in(chief, [seal]) == [`["SEAL1"]`]

    expect scenes.publish(chief, [cancellation("SB-4A", "SB-4")]).status() == 201
    expect unknown_in(chief, [seal]) == [`["SEAL1"]`]
  })
}
