// Helpers for the tests that run the real server on a simulated network, disk and clock.
import json
import tasks
import server/scenarios { Reply, TestClient, anonymous, as_user, set_disk_fault }
import ./bulletin { Bulletin }
import ./clearance { Pick }
import ./main
import ./plans { Job }
import ./roles { Role }
import ./samples { numbers_of, original_parts, overhaul }

pub fn with_server(scene: fn()) {
  scenarios.run(main.main, settings: ["ADMIN_NAME=root", "ADMIN_PASSWORD=root password"], scene)
}

pub fn log_in(name: Str) -> TestClient {
  as_user(name)
    .with_login(anonymous().post("/login", "name={name}&password={name}+password", :form))
}

// Has the admin add an account, and returns its id.
pub fn add_account(name: Str, role: Role, operator: Text? = none) -> Text {
  var body = json.object().put("name", name).put("password", "{name} password").put("role", role)
  if operator is some(code) { body = body.put("operator", code) }
  log_in("root").post("/accounts", body.finish()).text_at("id")
}

pub fn hire(name: Str, role: Role) -> TestClient {
  _ = add_account(name, role)
  log_in(name)
}

// Adds an operator whose code is `name` in capitals, and returns a client who works for it.
pub fn add_operator(name: Str) -> TestClient {
  code = name.upper_ascii()
  body = json.object().put("code", code).put("name", "{name} air").finish()
  expect log_in("root").post("/operators", body).status() == 201
  _ = add_account(name, :operator, code)
  log_in(name)
}

pub fn add_unit(engineer: TestClient, serial: Int, operator: Str, parts: List<Text>) {
  body = json.object().put("serial", serial).put("operator", operator).put("parts", parts)
  expect engineer.post("/units", body.finish()).status() == 201
}

// The body that corrects a unit's record as it now stands.
pub fn correction(
  engineer: TestClient,
  serial: Int,
  operator: Str,
  parts: List<Text>,
  done: List<Text>,
) -> Text {
  version = engineer.get("/units/{serial}").text_at("version")
  json.object()
    .put("version", version)
    .put("operator", operator)
    .put("parts", parts)
    .put("done", done)
    .finish()
}

pub fn forbid(chief: TestClient, parts: List<Text>) {
  body = json.object().put("parts", parts).put("reason", "They fret")
  expect chief.post("/forbidden", body.finish()).status() == 201
}

// Returns the draft's id.
pub fn add_draft(engineer: TestClient, bulletin: Bulletin) -> Text {
  engineer.post("/drafts", json.encode(bulletin)).text_at("id")
}

// The body that publishes the first version of each of these drafts.
pub fn proposal_of(ids: List<Text>) -> Text {
  json.object().put("drafts", ids.map(id => Pick { id, version: 1 })).finish()
}

pub fn publish(chief: TestClient, bulletins: List<Bulletin>) -> Reply {
  chief.post("/publications", proposal_of(bulletins.map(bulletin => add_draft(chief, bulletin))))
}

// Sends the publication while `change` is still being saved, so that its trial starts without it.
pub fn publish_during(chief: TestClient, ids: List<Text>, change: concurrent fn()) -> Reply {
  set_disk_fault(:slow(2s))
  (_, reply) = tasks.all(change, () => {
    _ = tasks.sleep(1s)
    chief.post("/publications", proposal_of(ids))
  })

  set_disk_fault(:ok)
  reply
}

pub fn record_work(client: TestClient, serial: Int, number: Str) -> Reply {
  client.post("/units/{serial}/work", json.object().put("bulletin", number).finish())
}

// Unit 1 has the old shaft, which mustn't meet the new gear.
pub fn chief_of_small_fleet() -> TestClient {
  chief = hire("cho", :chief_engineer)
  _ = add_operator("north")
  add_unit(chief, 1, "NORTH", ["GEAR-1", "SHAFT-1"])
  forbid(chief, ["GEAR-2", "SHAFT-1"])
  chief
}

// NORTH's unit 7 has `parts`, and these are forbidden and published. The scene gets a chief
// engineer, and NORTH.
pub fn with_published(
  bulletins: List<Bulletin>,
  parts: List<Text> = ["GEAR-1", "SEAL-1"],
  forbidden: List<List<Text>> = [],
  scene: fn(TestClient, TestClient),
) {
  with_server(() => {
    (chief, north) = (hire("cho", :chief_engineer), add_operator("north"))
    add_unit(chief, 7, "NORTH", parts)
    for combination in forbidden { forbid(chief, combination) }
    if not bulletins.is_empty() { expect publish(chief, bulletins).status() == 201 }
    scene(chief, north)
  })
}

// Unit 7 is due the whole overhaul, whose new gear mustn't meet the old shaft.
pub fn with_overhaul(scene: fn(TestClient, TestClient)) {
  with_published(overhaul(), parts: original_parts, forbidden: [["GEAR-2", "SHAFT-1"]], scene)
}

pub fn try_out(engineer: TestClient, bulletins: List<Bulletin>) -> Reply {
  engineer.get("/trial?{bulletins.map(each => "draft={add_draft(engineer, each)}").join("&")}")
}

// The trial has this verdict, and publishing is refused with it.
pub fn expect_refusal(chief: TestClient, bulletins: List<Bulletin>, verdict: Str) {
  expect try_out(chief, bulletins).json_at("verdict") == verdict
  refusal = publish(chief, bulletins)
  expect refusal.status() == 409 and refusal.text_at("error") == "refused"
  expect refusal.json_at("verdict") == verdict
}

pub fn jobs_in(reply: Reply, path: Str = "plan.ready") -> List<Job> {
  json.decode<List<Job>>(reply.json_at(path))
}

pub fn numbers_in(reply: Reply, path: Str = "plan.ready") -> Text {
  numbers_of(jobs_in(reply, path))
}

// The numbers of the unit's `ready` jobs.
pub fn ready(client: TestClient, serial: Int, order: Str = "plan") -> Text {
  numbers_in(client.get("/units/{serial}?order={order}"))
}

// Records the unit's `ready` jobs from the top, and returns the parts that it ends with.
pub fn work_down(client: TestClient, serial: Int, order: Str = "plan") -> Text {
  numbers = ready(client, serial, order)
  for number in numbers.words() { expect record_work(client, serial, number).status() == 200 }
  client.get("/units/{serial}").json_at("parts")
}
