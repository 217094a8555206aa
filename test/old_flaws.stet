// Runs the built server on before_part_checks/, the data folder of a release that let a revision
// forget its parts. It has unit 7, SB-1 to SB-3 of src/samples.tests, and an SB-1A with no parts.
import exec
import json
import web
import ./driver { Bulletin, log_in, publish, Range, start_on_old_data }

const saved_files = embed "before_part_checks/"

fn ready_numbers(operator: web.Client) -> Text {
  unit = json.parse(operator.get("/units/7").body)
  unit.at("plan").at("ready").items().map(job => job.at("number").text()).join(" ")
}

fn main() {
  server = start_on_old_data(saved_files)
  (chief, operator) = (log_in("cho"), log_in("north"))
  if ready_numbers(operator) != "SB-1A SB-2 SB-3" { panic("the plan has changed") }

  report = json.parse(chief.get("/trial").body)
  if report.at("verdict").at("kind").text() != "passed" { panic("an old flaw fails the trial") }

  publish(chief, [Bulletin { number: "SB-5", serials: [Range { first: 1, last: 100 }] }])
  if ready_numbers(operator) != "SB-1A SB-2 SB-3 SB-5" { panic("SB-5 isn't due") }
  _ = exec.stop(server, :kill, 0s)
}
