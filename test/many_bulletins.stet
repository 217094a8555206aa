// Publishes the largest bulletins until no more fit in a request's memory. Plans, work and
// compliance have to fit even then. Each call after that fails unless it gets a 2xx.
import exec
import json
import web
import ./driver { add_draft, add_people, nth_kit, start }

const fewest_that_fit = 1_700

// Returns how many were published.
fn publish_all_that_fit(chief: web.Client) -> Int {
  var count = 0
  loop {
    picks = List.filled_by(50, n => add_draft(chief, nth_kit(count + n)))
    _ = chief.post_json<json.Tree>(
      "/publications",
      json.object().put("drafts", picks).finish(),
    ) catch _ {
      return count
    }

    count += picks.size
  }
}

fn main() {
  server = start()
  (chief, operator) = add_people()
  count = publish_all_that_fit(chief)
  if count < fewest_that_fit { panic("only {count} bulletins were published") }

  last = "SB-{count - 1}"
  _ = chief.post_json<json.Tree>("/units", `{"serial":1,"operator":"NORTH","parts":["CASE"]}`)
  _ = operator.get("/units/1")
  _ = operator.get("/units")
  _ = operator.get("/units/1?order=deadline")
  _ = operator.get("/units?order=deadline")
  _ = operator.get("/bulletins/{last}/compliance")
  _ = operator.post_json<json.Tree>("/units/1/work", json.object().put("bulletin", last).finish())
  _ = exec.stop(server, :kill, 0s)
}
