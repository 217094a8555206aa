import server/scenarios
import ./samples { sample }
import ./scenes { add_draft, add_operator, hire, publish, with_server }

test "an operator reads what's published, and is told what has been replaced" with scenarios {
  with_server(() => {
    (chief, north) = (hire("cho", :chief_engineer), add_operator("north"))
    expect publish(chief, [sample("B"), sample("A", replaces: ["B", "B"])]).status() == 201
    _ = add_draft(chief, sample("C"))

    listed = north.get("/bulletins")
    expect listed.int_at("items.size") == 2 and listed.text_at("items.0.replaced_by") == "A"
    expect north.get("/bulletins/B").json_at("bulletin") == json.encode(sample("B"))
    expect north.get("/bulletins/A").json_at("replaced_by") == "null"
    expect north.get("/bulletins/C").status() == 404
  })
}
