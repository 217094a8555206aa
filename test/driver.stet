// What the scripts use to start the built server and call it.
import exec
import io
import json { Json }
import settings
import web

data Session is Json { token: Text }
pub data Pick is Json { id: Text, version: Int }
pub data Range is Json { first: Int, last: Int }
pub data Credit is Json { work: List<Text>, serials: List<Range> }
pub data Release is Json { serials: List<Range>, reason: Text }

pub data Bulletin is Json {
  number: Text,
  title: Text = "A change",
  instructions: Text = "",
  serials: List<Range> = [Range { first: 0, last: 999_999 }],
  requires: List<Text> = [],
  removes: List<Text> = [],
  fits: List<Text> = [],
  replaces: List<Text> = [],
  credits: List<Credit> = [],
  releases: List<Release> = [],
  comply_by: Text? = none,
}

// Each of these is as long as a code may be.
pub fn codes(prefix: Str, count: Size) -> List<Text> {
  List.filled_by(count, n => "{prefix}-{n}".pad_start(40, 'X'))
}

// It has as many parts, and as long instructions, as a bulletin may.
pub fn nth_kit(n: Int) -> Bulletin {
  Bulletin {
    number: "SB-{n}",
    instructions: "i".repeat(20_000),
    removes: codes("OLD-{n}", 200),
    fits: codes("NEW-{n}", 200),
  }
}

// Starts the server, and waits until it says that it's ready.
pub fn start() -> exec.Child {
  program = settings.program("PROGRAM") else panic("PROGRAM isn't set")
  options = exec.Start {
    output: :pipe,
    settings: [
      exec.EnvVar { name: "ADMIN_NAME", value: "root" },
      exec.EnvVar { name: "ADMIN_PASSWORD", value: "root password" },
    ],
    overrides: exec.any_environment(),
  }

  :started(server) = exec.start(program, options) else panic("the server didn't start")
  if Exec.stream(server, :output)?.next() is none { panic("the server didn't start") }
  server
}

// Starts the server on a copy of an earlier release's data folder, which `embed` has read.
pub fn start_on_old_data(saved_files: [(Str, [u8])]) -> exec.Child {
  io.make_folders("data")
  for (name, bytes) in saved_files { io.save("data/{name}", bytes) }
  start()
}

pub fn log_in(name: Str) -> web.Client {
  url = settings.url("URL") else panic("URL isn't set")
  var api = web.Client { site: web.site(url), timeout: 2m }
  login = json.object().put("name", name).put("password", "{name} password").finish()
  api.auth = web.bearer_from_secret(copy api.post_json<Session>("/login", login).token, url)
  api
}

// Returns a chief engineer, and someone who works for the operator NORTH.
pub fn add_people() -> (web.Client, web.Client) {
  admin = log_in("root")
  _ = admin.post_json<json.Tree>("/operators", `{"code":"NORTH","name":"North Sea Air"}`)
  for account in [
    `{"name":"cho","password":"cho password","role":"chief_engineer"}`,
    `{"name":"nils","password":"nils password","role":"operator","operator":"NORTH"}`,
  ] {
    _ = admin.post_json<json.Tree>("/accounts", account)
  }

  (log_in("cho"), log_in("nils"))
}

pub fn add_draft(api: web.Client, bulletin: Bulletin) -> Pick {
  api.post_json<Pick>("/drafts", json.encode(bulletin))
}

pub fn publish(api: web.Client, bulletins: [Bulletin]) {
  picks = bulletins.map(bulletin => add_draft(api, bulletin))
  _ = api.post_json<json.Tree>("/publications", json.object().put("drafts", picks).finish())
}

// Returns the combination's id.
pub fn forbid(api: web.Client, parts: List<Text>) -> Text {
  body = json.object().put("parts", parts).put("reason", "r".repeat(500)).finish()
  api.post_json<json.Tree>("/forbidden", body).at("id").text()
}

pub fn allow_again(api: web.Client, id: Str) {
  _ = api.request("/forbidden/{id}", web.Request { method: "DELETE" })
}
