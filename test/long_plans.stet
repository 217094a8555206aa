// Runs the built server on units whose plans are very long, in each way that doesn't show in their
// records. Every page has to come, and be small.
import exec
import json { Json }
import web
import ./driver { add_people, allow_again, Bulletin, codes, forbid, publish, Release, start }

const unit_count = 200  // which is the most that a page may have
const bulletin_count = 500
const max_reply_bytes = 32 << 20

data Unit is Json { serial: Int }
data Page is Json { items: List<Unit>, next: Text? }

fn read_every_page(operator: web.Client) {
  var serials = List<Int>(), from = ""
  loop {
    call = web.Request { max_body: max_reply_bytes }
    page = json.decode<Page>(operator.request("/units?limit={unit_count}&from={from}", call).body)
    serials.extend(page.items.map(unit => unit.serial))
    from = page.next else break
  }

  if serials != List.filled_by(unit_count, serial => Int(serial)) { panic("a unit was missed") }
}

fn publish_many(chief: web.Client, nth: fn(Int) -> Bulletin) {
  for batch in List.filled_by(bulletin_count, n => nth(n)).chunks(50) { publish(chief, batch) }
}

fn original(n: Int) -> Bulletin {
  Bulletin { number: "SB-{n}", title: "t".repeat(500), fits: ["NEW"] }
}

fn cancellation(n: Int) -> Bulletin {
  release = Release { serials: original(n).serials, reason: "r".repeat(500) }
  Bulletin { number: "SB-{n}A", serials: [], replaces: ["SB-{n}"], releases: [release] }
}

fn main() {
  server = start()
  (chief, operator) = add_people()
  parts = codes("PART", 50)
  for serial in 0..unit_count {
    body = json.object().put("serial", serial).put("operator", "NORTH").put("parts", parts)
    _ = chief.post_json<json.Tree>("/units", body.finish())
  }

  ids = List.filled_by(100, _ => forbid(chief, parts))
  read_every_page(operator)  // with a long `forbidden_now`
  for id in ids { allow_again(chief, id) }

  publish_many(chief, original)
  read_every_page(operator)  // with a long `ready`

  holding = forbid(chief, ["NEW"])
  read_every_page(operator)  // with a long `held`
  allow_again(chief, holding)

  publish_many(chief, cancellation)
  read_every_page(operator)  // with a long `released`

  _ = exec.stop(server, :kill, 0s)
}
