import tasks
import server/scenarios
import ./samples { sample }
import ./scenes { add_operator, hire, log_in, with_server }

fn rewritten(version: Int, number: bulletin.Number) -> Text {
  json.encode(Rewrite { version, bulletin: sample(number) })
}

test "engineers write, rewrite and discard a draft, which nobody else sees" with scenarios {
  with_server(() => {
    (eve, chief) = (hire("eve", :engineer), hire("cho", :chief_engineer))
    id = eve.post("/drafts", json.encode(sample("A"))).text_at("id")
    expect chief.put("/drafts/{id}", rewritten(1, "B")).int_at("version") == 2
    expect eve.get("/drafts/{id}").text_at("bulletin.number") == "B"
    expect eve.get("/drafts").text_at("items.0.id") == id
    for outsider in [add_operator("north"), log_in("root")] {
      expect outsider.get("/drafts").status() == 403
      expect outsider.get("/drafts/{id}").status() == 403
      expect outsider.put("/drafts/{id}", rewritten(2, "C")).status() == 403
    }

    expect eve.delete("/drafts/{id}").status() == 204
    expect eve.put("/drafts/{id}", rewritten(2, "C")).status() == 404
  })
}

test "a draft that makes no sense by itself is refused" with scenarios {
  with_server(() => {
    eve = hire("eve", :engineer)
    for rest in [
      `"serials":[]`,
      `"serials":[{"first":9,"last":1}]`,
      `"serials":[{"first":1,"last":9}],"fits":["lower-case"]`,
      `"serials":[{"first":1,"last":9}],"require":["B"]`,
      `"serials":[{"first":1,"last":9}],"releases":[{"serials":[],"reason":"Scrapped"}]`,
      `"serials":[],"replaces":["B"],"releases":[{"serials":[],"reason":" "}]`,
      `"serials":[],"replaces":["B"],"credits":[{"work":[]}]`,
    ] {
      expect eve.post("/drafts", `{"number":"A","title":"A change",` + rest + "}").status() == 400
    }
  })
}

test "when two engineers rewrite the same version, one is told" with scenarios {
  with_server(() => {
    eve = hire("eve", :engineer)
    id = eve.post("/drafts", json.encode(sample("A"))).text_at("id")
    statuses = simulate(only: [], () => {
      tasks.map_index(2, _ => eve.put("/drafts/{id}", rewritten(1, "B")).status())
    })

    expect statuses.sorted() == [200, 409]
  })
}
