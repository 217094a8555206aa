// Runs the built server on a large fleet, for what a simulation can't show: real sockets and files,
// and its limits on time and memory.
import exec
import json
import tasks
import unix
import web
import ./driver { add_draft, add_people, Bulletin, publish, Range, start }

const unit_count = 10_000
const bulletin_count = 500
const harmless_count = 12
const job_count = 300
const positions = 100  // Each holds one part, and the bulletins take turns to replace them.

fn part(position: Int, generation: Int) -> Text { "PART-{position}-{generation}" }

fn nth_bulletin(n: Int) -> Bulletin {
  Bulletin {
    number: "SB-{n}",
    requires: if n < positions { [] } else { ["SB-{n - positions}"] },
    removes: [part(n % positions, n / positions)],
    fits: [part(n % positions, n / positions + 1)],
    comply_by: "{2500 - n}-01-01",
  }
}

fn largest_bulletin() -> Bulletin {
  Bulletin {
    number: "L".repeat(40),
    title: "t".repeat(500),
    instructions: "i".repeat(20_000),
    serials: List.filled_by(1_000, n => Range { first: n * 10, last: n * 10 + 4 }),
    requires: List.filled_by(200, n => "SB-{n}"),
    removes: List.filled_by(200, n => "OLD-{n}".pad_end(40, 'X')),
    fits: List.filled_by(200, n => "NEW-{n}".pad_end(40, 'X')),
  }
}

fn record_fleet(api: web.Client) {
  for n in 0..bulletin_count {
    parts = [part(n % positions, n / positions), part(n % positions, n / positions + 1)]
    body = json.object().put("parts", parts).put("reason", "Only one fits").finish()
    _ = api.post_json<json.Tree>("/forbidden", body)
  }

  original = List.filled_by(positions, position => part(position, 0))
  _ = tasks.map_index(
    20,
    worker => for serial in worker..unit_count by 20 {
      body = json.object().put("serial", serial).put("operator", "NORTH").put("parts", original)
      _ = api.post_json<json.Tree>("/units", body.finish())
    },
  )
}

// The operator does the first bulletin on one unit after another, 20 a second, while the chief
// publishes harmless ones. Each call has to succeed at its first try.
fn publish_on_a_busy_day(chief: web.Client, operator: web.Client) {
  _ = tasks.all(
    () => for n in 0..harmless_count { publish(chief, [Bulletin { number: "NOTE-{n}" }]) },
    () => tasks.map_index(job_count, max_tasks: job_count, serial => {
      _ = tasks.sleep(50ms * serial)
      _ = operator.post_json<json.Tree>("/units/{serial}/work", `{"bulletin":"SB-0"}`)
    }),
  )
}

// Takes the best of three tries, since other scripts run beside this one.
fn check_is_quick(api: web.Client, path: Url) {
  for _ in 0..3 {
    began = Clock.monotonic()
    _ = api.get(path)
    if Clock.monotonic() - began < 1s { return }
  }

  panic("a page took a second or more")
}

// The last bulletin is long overdue. Its first wait is two rounds back, through a combination.
fn check_compliance(api: web.Client) {
  path: Url = "/bulletins/SB-{bulletin_count - 1}/compliance?limit=200"
  check_is_quick(api, path)
  page = json.parse(api.get(path).body)
  if page.at("counts").at("overdue").int() != unit_count { panic("a unit wasn't counted") }
  waits = page.at("items").items().map(item => item.at("waits_for").text())
  if waits.size != 200 or waits.any(number => number != "SB-{bulletin_count - 1 - 2 * positions}") {
    panic("a unit's wait is wrong")
  }
}

fn main() {
  var server = start()
  (chief, operator) = add_people()
  record_fleet(chief)
  for batch in List.filled_by(bulletin_count, n => nth_bulletin(n)).chunks(50) {
    publish(chief, batch)
  }

  publish(chief, [largest_bulletin()])
  check_is_quick(operator, "/units?limit=200")
  check_is_quick(operator, "/units?limit=200&order=deadline")
  check_compliance(chief)
  check_compliance(operator)

  // It fits an older part beside the last one, which only the whole sequence shows.
  unsafe =
    add_draft(chief, Bulletin { number: "UNSAFE", fits: [part(0, bulletin_count / positions - 1)] })
  report = json.parse(chief.get("/trial?draft={unsafe.id}").body)
  if report.at("verdict").at("units").items().count() != unit_count { panic("a unit was missed") }

  // Every unit has this part now, and none will by the end of its plan.
  late = add_draft(chief, Bulletin { number: "LATE", removes: [part(0, 0)] })
  tried = json.parse(chief.get("/trial?draft={late.id}").body)
  listed = tried.at("drafts").item(0).at("nothing_to_remove").decode<List<Int>>()
  if listed != List.filled_by(unit_count, serial => Int(serial)) {
    panic("a unit with nothing to remove was missed")
  }

  publish_on_a_busy_day(chief, operator)
  _ = exec.stop(server, :kill, 0s)
  server = start()
  page = json.parse(operator.get("/units?limit=200").body)
  ready = page.at("items").item(0).at("plan").at("ready")
  if ready.item(0).at("number").text() != "SB-1" { panic("the work is lost") }
  if ready.items().count() != bulletin_count + harmless_count { panic("a bulletin is lost") }
  for serial in 0..job_count {
    done = json.parse(operator.get("/units/{serial}").body).at("done").decode<List<Text>>()
    if done != ["SB-0"] { panic("a job is lost") }
  }

  // On Windows, :term is a kill.
  stopped = exec.stop(server, :term, 10s)
  if stopped is not :exited(0) and Process.system() is not :windows {
    panic("the server didn't stop cleanly")
  }
}
