import tasks
import server/scenarios
import ./samples { sample }
import ./scenes { add_operator, hire, log_in, with_server }

fn rewritten(version: Int, number: bulletin.Number) -> Text {
  json.encode(Rewrite { version, bulletin: sample(number) })
}

test "engineers write, rewrite and discard a draft, which nobody else sees" with scenarios {
  with_server(() => {
    (eve, chief) = (hire("eve", :engineer), hire("cho", :chief_engineer))
    id = eve.post("/drafts", json.encode(sample("A"))).text_at("id")
    expect chief.put("/drafts/{id}", rewritten(1, "B")).int_at("version") == 2
    expect eve.get("/drafts/{id}").text_at("bulletin.number") == "B"
    expect eve.get("/drafts").text_at("items.0.id") == id
    for outsider in [add_operator("north"), log_in("root")] {
      expect outsider.get("/drafts").status() == 403
      expect outsider.get("/drafts/{id}").status() == 403
      expect outsider.put("/drafts/{id}", rewritten(2, "C")).status() == 403
    }

    expect eve.delete("/drafts/{id}").status() == 204
    expect eve.put("/drafts/{id}", rewritten(2, "C")).status() == 404
  })
}

test "a draft that makes no sense by itself is refused" with scenarios {
  with_server(() => {
    eve = hire("eve", :engineer)
    for rest in [
      `"serials":[]`,
      `"serials":[{"first":9,"last":1}]`,
      `"serials":[{"first":1,"last":9}],"fits":["lower-case"]`,
      `"serials":[{"first":1,"last":9}],"require":["B"]`,
      `"serials":[{"first":1,"last":9}],"releases":[{"serials":[],"reason":"Scrapped"}]`,
      `"serials":[],"replaces":["B"],"releases":[{"serials":[],"reason":" "}]`,
      `"serials":[],"replaces":["B"],"credits":[{"work":[]}]`,
    ] {
      expect eve.post("/drafts", `{"number":"A","title":"A change",` + rest + "}").status() == 400
    }
  })
}

test "when two engineers rewrite the same version, one is told" with scenarios {
  with_server(() => {
    eve = hire("eve", :engineer)
    id = eve.post("/drafts", json.encode(sample("A"))).text_at("id")
    statuses = simulate(only: [], () => {
      tasks.map_index(2, _ => eve.put("/drafts/{id}", rewritten(1, "B")).status())
    })

    expect statuses.sorted() == [200, 409]
  })
}

fn with_deadline(comply_by: Str) -> Text {
  `{"number":"A","title":"A change","serials":[{"first":1,"last":9}],"comply_by":` + comply_by + "}"
}

test "a draft's deadline is a real date, or null" with scenarios {
  with_server(() => {
    eve = hire("eve", :engineer)
    for bad in [
      `"2027-02-29"`,
      `"2027-1-8"`,
      `"2027-01-08T00:00:00Z"`,
      `""`,
      `20270108`,
      `20000`,
      `" 2027-01-08"`,
      `false`,
      `[]`,
      `{"year":2027,"month":1,"day":8}`,
    ] {
      refused = eve.post("/drafts", with_deadline(bad))
      expect refused.status() == 400 and refused.text_at("error") == "bad_request"
    }

    for good in [`"2028-02-29"`, `"1999-12-31"`, `"9999-12-31"`, `null`] {
      created = eve.post("/drafts", with_deadline(good))
      expect created.status() == 201
      expect eve.get("/drafts/{created.text_at("id")}").json_at("bulletin.comply_by") == good
    }
  })
}
