// Runs the built server on units whose plans are very long, and reads every page of them.
import exec
import json
import web
import ./driver { add_people, Bulletin, publish, start }

const unit_count = 200  // which is the most that a page may have
const bulletin_count = 1_500

fn add_units(chief: web.Client, parts: List<Text>) {
  for serial in 0..unit_count {
    body = json.object().put("serial", serial).put("operator", "NORTH").put("parts", parts)
    _ = chief.post_json<json.Tree>("/units", body.finish())
  }
}

fn main() {
  server = start()
  (chief, operator) = add_people()
  add_units(chief, ["CASE"])
  due = List.filled_by(bulletin_count, n => Bulletin { number: "SB-{n}", title: "t".repeat(500) })
  for batch in due.chunks(50) { publish(chief, batch) }
  _ = operator.request("/units?limit={unit_count}", web.Request { max_body: 32 << 20 })
  _ = exec.stop(server, :kill, 0s)
}
