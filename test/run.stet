// Runs the built server on a large fleet, for what a simulation can't show: real sockets and files,
// and its limits on time and memory.
import exec
import json { Json }
import settings
import tasks
import unix
import web

const unit_count = 10_000
const bulletin_count = 500
const positions = 100  // Each holds one part, and the bulletins take turns to replace them.

data Session is Json { token: Text }
data Pick is Json { id: Text, version: Int }
data Range is Json { first: Int, last: Int }

data Bulletin is Json {
  number: Text,
  title: Text = "A change",
  instructions: Text = "",
  serials: List<Range> = [Range { first: 0, last: unit_count }],
  requires: List<Text> = [],
  removes: List<Text> = [],
  fits: List<Text> = [],
}

// Starts the server, and waits until it says that it's ready.
fn start() -> exec.Child {
  program = settings.program("PROGRAM") else panic("PROGRAM isn't set")
  options = exec.Start {
    output: :pipe,
    settings: [
      exec.EnvVar { name: "ADMIN_NAME", value: "root" },
      exec.EnvVar { name: "ADMIN_PASSWORD", value: "root password" },
    ],
    overrides: exec.any_environment(),
  }

  :started(server) = exec.start(program, options) else panic("the server didn't start")
  if Exec.stream(server, :output)?.next() is none { panic("the server didn't start") }
  server
}

fn log_in(name: Str) -> web.Client {
  url = settings.url("URL") else panic("URL isn't set")
  var api = web.Client { site: web.site(url), timeout: 2m }
  login = json.object().put("name", name).put("password", "{name} password").finish()
  api.auth = web.bearer_from_secret(copy api.post_json<Session>("/login", login).token, url)
  api
}

fn part(position: Int, generation: Int) -> Text { "PART-{position}-{generation}" }

fn nth_bulletin(n: Int) -> Bulletin {
  Bulletin {
    number: "SB-{n}",
    requires: if n < positions { [] } else { ["SB-{n - positions}"] },
    removes: [part(n % positions, n / positions)],
    fits: [part(n % positions, n / positions + 1)],
  }
}

fn largest_bulletin() -> Bulletin {
  Bulletin {
    number: "L".repeat(40),
    title: "t".repeat(500),
    instructions: "i".repeat(20_000),
    serials: List.filled_by(1_000, n => Range { first: n * 10, last: n * 10 + 4 }),
    requires: List.filled_by(200, n => "SB-{n}"),
    removes: List.filled_by(200, n => "OLD-{n}".pad_end(40, 'X')),
    fits: List.filled_by(200, n => "NEW-{n}".pad_end(40, 'X')),
  }
}

fn add_draft(api: web.Client, bulletin: Bulletin) -> Pick {
  api.post_json<Pick>("/drafts", json.encode(bulletin))
}

fn publish(api: web.Client, bulletins: [Bulletin]) {
  picks = bulletins.map(bulletin => add_draft(api, bulletin))
  _ = api.post_json<json.Tree>("/publications", json.object().put("drafts", picks).finish())
}

fn record_fleet(api: web.Client) {
  for n in 0..bulletin_count {
    parts = [part(n % positions, n / positions), part(n % positions, n / positions + 1)]
    body = json.object().put("parts", parts).put("reason", "Only one fits").finish()
    _ = api.post_json<json.Tree>("/forbidden", body)
  }

  original = List.filled_by(positions, position => part(position, 0))
  _ = tasks.map_index(
    20,
    worker => for serial in worker..unit_count by 20 {
      body = json.object().put("serial", serial).put("operator", "NORTH").put("parts", original)
      _ = api.post_json<json.Tree>("/units", body.finish())
    },
  )
}

fn main() {
  var server = start()
  admin = log_in("root")
  _ = admin.post_json<json.Tree>("/operators", `{"code":"NORTH","name":"North Sea Air"}`)
  for account in [
    `{"name":"cho","password":"cho password","role":"chief_engineer"}`,
    `{"name":"nils","password":"nils password","role":"operator","operator":"NORTH"}`,
  ] {
    _ = admin.post_json<json.Tree>("/accounts", account)
  }

  (chief, operator) = (log_in("cho"), log_in("nils"))
  record_fleet(chief)
  for batch in List.filled_by(bulletin_count, n => nth_bulletin(n)).chunks(50) {
    publish(chief, batch)
  }

  publish(chief, [largest_bulletin()])

  // It fits an older part beside the last one, which only the whole sequence shows.
  unsafe =
    add_draft(chief, Bulletin { number: "UNSAFE", fits: [part(0, bulletin_count / positions - 1)] })
  report = json.parse(chief.get("/trial?draft={unsafe.id}").body)
  if report.at("verdict").at("units").items().count() != unit_count { panic("a unit was missed") }

  _ = operator.post_json<json.Tree>("/units/0/work", `{"bulletin":"SB-0"}`)
  _ = exec.stop(server, :kill, 0s)
  server = start()
  page = json.parse(operator.get("/units?limit=200").body)
  ready = page.at("items").item(0).at("plan").at("ready")
  if ready.item(0).at("number").text() != "SB-1" { panic("the work is lost") }
  if ready.items().count() != bulletin_count { panic("a bulletin is lost") }

  // On Windows, :term is a kill.
  stopped = exec.stop(server, :term, 10s)
  if stopped is not :exited(0) and Process.system() is not :windows {
    panic("the server didn't stop cleanly")
  }
}
