// Tests of the whole server: callers who act at once, failures, and searches that find each route
// by themselves.
import json
import tasks
import server/access_test { Customer }
import server/request_search
import server/scenarios { Reply, TestClient, anonymous }
import server/two_worlds
import ./bulletin { Bulletin }
import ./roles { Role }
import ./samples { sample, serials }
import ./scenes {
  add_draft, add_operator, add_unit, forbid, hire, log_in, proposal_of, publish, record_work,
  with_server,
}

fn fitting_gear() -> Bulletin { Bulletin { ..sample("A"), fits: ["GEAR"] } }

test "a publication can't slip past work that's recorded at the same time" with scenarios {
  with_server(() => {
    (chief, north) = (hire("cho", :chief_engineer), add_operator("north"))
    add_unit(chief, 1, "NORTH", ["CASE"])
    forbid(chief, ["GEAR", "SHAFT"])
    expect publish(chief, [fitting_gear()]).status() == 201

    // The revision is safe only as long as the unit hasn't had the gear fitted.
    id = add_draft(chief, Bulletin { ..sample("A2", replaces: ["A"]), fits: ["SHAFT"] })
    (published, worked) = simulate(
      only: [],
      () => tasks.all(
        () => chief.post("/publications", proposal_of([id])).status(),
        () => record_work(north, 1, "A").status(),
      ),
    )
    expect (published, worked) is (201, 409) | (409, 200)
    expect chief.get("/trial").text_at("verdict.kind") == "passed"
  })
}

test "of two drafts that are safe only apart, one is published" with scenarios {
  with_server(() => {
    chief = hire("cho", :chief_engineer)
    _ = add_operator("north")
    add_unit(chief, 1, "NORTH", ["CASE"])
    forbid(chief, ["GEAR", "SHAFT"])
    ids = [
      add_draft(chief, fitting_gear()),
      add_draft(chief, Bulletin { ..sample("B"), fits: ["SHAFT"] }),
    ]
    statuses = simulate(only: [], () => {
      tasks.map_index(2, at => chief.post("/publications", proposal_of([ids[at]])).status())
    })

    expect statuses.sorted() == [201, 409]
  })
}

test "whatever fails, drafts are published together, once, or not at all" with scenarios {
  with_server(() => {
    chief = hire("cho", :chief_engineer)
    body = proposal_of([add_draft(chief, sample("A")), add_draft(chief, sample("B"))])
    retrying = chief.with_header("idempotency-key", "k")
    reply = simulate(() => retrying.post("/publications", body))

    counts =
      (chief.get("/bulletins").int_at("items.size"), chief.get("/drafts").int_at("items.size"))
    expect counts is (2, 0) | (0, 2)
    if reply.end is :status(201) { expect counts == (2, 0) }

    expect retrying.post("/publications", body).status() == 201
    expect chief.get("/bulletins").int_at("items.size") == 2
  })
}

test "whatever fails, work doesn't spoil a trial, and isn't lost once it's accepted"
    with scenarios {
  with_server(() => {
    (chief, north) = (hire("cho", :chief_engineer), add_operator("north"))
    add_unit(chief, 1, "NORTH", ["CASE"])
    expect publish(chief, [fitting_gear()]).status() == 201
    body = proposal_of([add_draft(chief, sample("B"))])
    (worked, published) = simulate(
      () => tasks.all(() => record_work(north, 1, "A"), () => chief.post("/publications", body))
    )

    expect published.end is not :status(409)
    if worked.end is :status(200) { expect north.get("/units/1").json_at("done") == `["A"]` }

    // Neither has kept its turn.
    expect publish(chief, [sample("C")]).status() == 201
    add_unit(chief, 2, "NORTH", ["CASE"])
  })
}

// The maker's people serve every operator, so there's one of each on a server.
fn with_staff(scene: fn()) {
  with_server(() => {
    _ = hire("eve", :engineer)
    expect publish(hire("cho", :chief_engineer), [fitting_gear(), sample("B", requires: ["A"])])
        .status()
      == 201
    scene()
  })
}

fn rewrite_as(bulletin: Bulletin) -> Text {
  json.object().put("version", 1).put("bulletin", bulletin).finish()
}

// Creates one operator with two units, and has the staff use each of their routes.
fn set_up_customer(name: Str) -> Customer {
  (admin, chief, eve) = (log_in("root"), log_in("cho"), log_in("eve"))
  (owner, code) = (add_operator(name), name.upper_ascii())
  for role in [Role.engineer, Role.chief_engineer, Role.admin] {
    _ = scenes.add_account("{name}-{role.name}", role)
  }

  spare_id = scenes.add_account("{name}2", :operator, code)

  // The access test can't try these as the admin if they come before the admin's last request.
  serial = eve.get("/units").int_at("items.size") + 1
  for each in serial..serial + 2 { add_unit(eve, each, code, ["CASE-{code}"]) }
  expect record_work(owner, serial, "A").status() == 200

  forbid(chief, ["GEAR", "SHAFT-{code}"])
  expect publish(chief, [sample("P{serial}", requires: ["B"])]).status() == 201
  id = add_draft(eve, sample("D{serial}"))
  expect eve.put("/drafts/{id}", rewrite_as(sample("D{serial}", replaces: ["P{serial}"]))).status()
    == 200

  change =
    json.object().put("old_password", "{name}-admin password").put("password", "{name} knows it")
  expect log_in("{name}-admin").post("/password", change.finish()).status() == 200

  Customer {
    people: [owner],
    staff: [chief, eve, admin],
    staff_only: [
      "/accounts/*",
      "/operators",
      "/drafts/*",
      "/forbidden/*",
      "/trial",
      "/publications",
      "POST /units",
      "PUT DELETE /units/:serial",
    ],
    refused: [
      (eve, "/publications"),
      (eve, "POST DELETE /forbidden/*"),
      (eve, "DELETE /units/:serial"),
      (chief, "/accounts/*"),
      (admin, "/bulletins/:number/compliance"),
      (admin, "/* except /accounts/* /operators /bulletins/* /login /logout /password /healthz"),
    ],
    leavers: [(log_in("{name}2"), admin.new_request("POST", "/accounts/{spare_id}/disable", ""))],
  }
}

test "each route keeps operators apart" with scenarios {
  set_time_limit(5m)
  access_test.run(with_staff, set_up_customer, [
    :shared("/bulletins"),
    :shared("/bulletins/:number"),
    :shared_input("GET /bulletins/:number/compliance", "number"),
  ])
}

test "no sequence of requests breaks a rule" (seed: request_search.Seed) with scenarios {
  set_time_limit(5m)
  request_search.run(with_staff, seed, set_up_customer)
}

test "an operator can't tell that there's a draft, or that another has a unit" with scenarios {
  set_time_limit(5m)
  two_worlds.run(with_staff, worlds => {
    (eve, north) = (log_in("eve"), add_operator("north"))
    _ = add_operator("south")
    add_unit(eve, 1, "NORTH", ["CASE"])
    id = add_draft(eve, sample("C"))
    outsiders = [north, anonymous()]
    _ = worlds.secretly(owner: eve, outsiders: outsiders, () => {
      _ = add_draft(eve, sample("SECRET"))
      eve.post("/units", `{"serial":2,"operator":"SOUTH","parts":["CASE"]}`)
    })

    correction = `{"version":"v","operator":"NORTH","parts":[],"done":[]}`
    for outsider in outsiders {
      _ = outsider.put("/units/2", correction)
      _ = record_work(outsider, 2, "A")
      _ = outsider.put("/drafts/{id}", rewrite_as(sample("SECRET")))
    }

    worlds.also_get([
      "/units/2", "/bulletins/SECRET", "/bulletins/SECRET/compliance",
      "/bulletins/A/compliance?limit=1",
    ])
  })
}
