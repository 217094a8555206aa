import server/scenarios
import ./samples { sample }
import ./scenes { add_draft, add_operator, hire, publish, with_overhaul, with_server }

test "an operator reads what's published, and is told what has been replaced" with scenarios {
  with_server(() => {
    (chief, north) = (hire("cho", :chief_engineer), add_operator("north"))
    expect publish(chief, [sample("B"), sample("A", replaces: ["B", "B"])]).status() == 201
    _ = add_draft(chief, sample("C"))

    listed = north.get("/bulletins")
    expect listed.int_at("items.size") == 2 and listed.text_at("items.0.replaced_by") == "A"
    expect north.get("/bulletins/B").json_at("bulletin") == json.encode(sample("B"))
    expect north.get("/bulletins/A").json_at("replaced_by") == "null"
    expect north.get("/bulletins/C").status() == 404
  })
}

test "a deadline is shown with its bulletin and in the list" with scenarios {
  with_overhaul((_, north) => {
    listed = north.get("/bulletins")
    expect listed.json_at("items.0.comply_by") == "null"
    expect listed.text_at("items.1.comply_by") == "2099-12-31"
    expect north.get("/bulletins/SB-1").json_at("bulletin.comply_by") == "null"
    expect north.get("/bulletins/SB-2").text_at("bulletin.comply_by") == "2099-12-31"
  })
}
