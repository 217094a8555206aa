// Runs the built server on before_deadlines/, the data folder of a release that had no deadlines.
// It has one draft, and the unit, combination and bulletins of `with_overhaul` in src/scenes.tests.
import exec
import json { Json }
import web
import ./driver { Bulletin, log_in, publish, start, start_on_old_data }

const saved_files = embed "before_deadlines/"

data Job is Json { number: Text, comply_by: Text?, waits_for: Text?, do_by: Text? }

fn ready_jobs(operator: web.Client) -> List<Job> {
  json.parse(operator.get("/units/7").body).at("plan").at("ready").decode<List<Job>>()
}

fn main() {
  var server = start_on_old_data(saved_files)
  (chief, operator) = (log_in("cho"), log_in("north"))

  jobs = ready_jobs(operator)
  if jobs.map(job => job.number).join(" ") != "SB-1 SB-2 SB-3 SB-4 SB-5" {
    panic("the order is wrong")
  }

  if jobs.map(job => job.waits_for else "-").join(" ") != "- - - SB-2 SB-3" {
    panic("a wait is wrong")
  }

  if jobs.any(job => job.comply_by is not none or job.do_by is not none) {
    panic("a job has a date")
  }

  if not chief.get("/drafts").body.contains("SB-6") { panic("the draft is lost") }
  _ = operator.post_json<json.Tree>("/units/7/work", `{"bulletin":"SB-3"}`)

  // A deadline can be saved beside the old rows.
  publish(chief, [Bulletin { number: "SB-7", requires: ["SB-1"], comply_by: "2030-01-01" }])
  _ = exec.stop(server, :kill, 0s)
  server = start()
  if ready_jobs(operator)[0].do_by != "2030-01-01" { panic("the deadline is lost") }
  _ = exec.stop(server, :kill, 0s)
}
