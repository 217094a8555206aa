import server/scenarios
import ./scenes { hire, with_server }

test "only a chief engineer forbids a combination, or allows it again" with scenarios {
  with_server(() => {
    (eve, chief) = (hire("eve", :engineer), hire("cho", :chief_engineer))
    body = `{"parts":["GEAR","SHAFT"],"reason":"They fret"}`
    expect eve.post("/forbidden", body).status() == 403
    expect chief.post("/forbidden", `{"parts":[],"reason":"Everything"}`).status() == 400

    id = chief.post("/forbidden", body).text_at("id")
    expect eve.get("/forbidden").json_at("items.0.parts") == `["GEAR","SHAFT"]`
    expect eve.delete("/forbidden/{id}").status() == 403
    expect chief.delete("/forbidden/{id}").status() == 204
    expect chief.delete("/forbidden/{id}").status() == 404
  })
}
