// Runs the built server on bulletins and combinations that list many parts. Once those are
// accepted, no request that depends on them may run out of time or memory.
import exec
import json
import ./driver { add_people, Bulletin, publish, start }

const count = 500  // of bulletins, and of combinations

fn codes(prefix: Str, size: Size) -> List<Text> {
  List.filled_by(size, n => "{prefix}-{n}".pad_start(40, 'X'))
}

fn main() {
  server = start()
  (chief, operator) = add_people()
  _ = chief.post_json<json.Tree>("/units", `{"serial":1,"operator":"NORTH","parts":["CASE"]}`)
  kits = List.filled_by(count, n => Bulletin { number: "SB-{n}", fits: codes("NEW-{n}", 200) })
  for batch in kits.chunks(50) { publish(chief, batch) }
  for n in 0..count {
    body = json.object().put("parts", codes("BAD-{n}", 60)).put("reason", "They fret")
    _ = chief.post_json<json.Tree>("/forbidden", body.finish())
  }

  _ = operator.post_json<json.Tree>("/units/1/work", `{"bulletin":"SB-0"}`)
  _ = exec.stop(server, :kill, 0s)
}
