// Runs the built server on a publication whose trial outlasts the limits of an ordinary request,
// while units are recorded as fast as they're accepted. Each call fails unless it gets a 2xx.
import exec
import json
import tasks
import web
import ../test/driver { add_people, Bulletin, codes, publish, start }

const unit_count = 10_000
const bulletin_count = 500
const writers = 20

fn record_units(chief: web.Client, first: Int) {
  _ = tasks.map_index(
    writers,
    writer => for serial in first + writer..first + unit_count by writers {
      body = json.object().put("serial", serial).put("operator", "NORTH").put("parts", ["CASE"])
      _ = chief.post_json<json.Tree>("/units", body.finish())
    },
  )
}

fn main() {
  server = start()
  (chief, operator) = add_people()
  bulletins = List.filled_by(bulletin_count, n => {
    Bulletin { number: "SB-{n}", removes: codes("{n}", 200), fits: codes("{n + 1}", 200) }
  })

  for batch in bulletins.chunks(50) { publish(chief, batch) }
  record_units(chief, 0)

  (patient, hasty) = (web.Client { ..chief, timeout: 10m }, web.Client { ..operator, timeout: 1s })
  _ = tasks.all(
    () => publish(patient, [Bulletin { number: "URGENT" }]),
    () => record_units(patient, unit_count),
    () => while hasty.send("/bulletins/URGENT", web.Request {}).status() != 200 {
      _ = hasty.get("/units/0")
      _ = tasks.sleep(100ms)
    },
  )

  _ = exec.stop(server, :kill, 0s)
}
