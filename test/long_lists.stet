// Runs the built server on bulletins and combinations that list as many parts as they may. Once
// those are accepted, no request that depends on them may run out of time or memory. Each call here
// fails unless it gets a 2xx.
import exec
import json
import ./driver { add_people, allow_again, Bulletin, codes, forbid, nth_kit, publish, start }

const count = 500  // of bulletins, and of combinations

// Every one of these fits the same five seals.
fn nth_sealed_kit(n: Int) -> Bulletin {
  Bulletin {
    ..nth_kit(n),
    fits: codes("NEW-{n}", 195) + codes("SEAL", 5),
    comply_by: "{3000 - n}-01-01",
  }
}

// How many of the bulletins fit a part of each combination.
type Overlap = no_bulletin | one_bulletin | every_bulletin

fn nth_combination(n: Int, overlap: Overlap) -> List<Text> {
  match overlap {
    :no_bulletin => codes("BAD-{n}", 200)
    :one_bulletin => codes("NEW-{n}", 195) + codes("BAD", 5)
    :every_bulletin => codes("SEAL", 5) + codes("BAD-{n}", 195)
  }
}

fn main() {
  server = start()
  (chief, operator) = add_people()
  _ = chief.post_json<json.Tree>("/units", `{"serial":1,"operator":"NORTH","parts":["CASE"]}`)
  for batch in List.filled_by(count, n => nth_sealed_kit(n)).chunks(50) { publish(chief, batch) }

  for round, overlap in Overlap.all {
    ids = List.filled_by(count, n => forbid(chief, nth_combination(n, overlap)))
    work = json.object().put("bulletin", "SB-{round}").finish()
    _ = operator.post_json<json.Tree>("/units/1/work", work)
    _ = operator.get("/units/1")
    _ = operator.get("/units")
    _ = operator.get("/units?order=deadline")
    _ = operator.get("/bulletins?limit=200")
    _ = operator.get("/bulletins/SB-{count - 1}/compliance")
    _ = chief.get("/forbidden?limit=200")
    _ = chief.get("/trial")
    publish(chief, [nth_sealed_kit(count + round)])
    for id in ids { allow_again(chief, id) }
  }

  _ = exec.stop(server, :kill, 0s)
}
