// Runs the built server on revisions that have to be compared with very many bulletins, each with
// as many ranges of serials as it may have. Each call fails unless it gets a 2xx in good time.
import exec
import web
import ./driver { add_people, Bulletin, Credit, publish, Range, start }

const count = 200  // of bulletins in each group, which is the most that one may replace

// Lists with different offsets share no serial, though they interleave.
fn spaced(offset: Int, size: Size = 1_000) -> List<Range> {
  List.filled_by(size, n => Range { first: n * 10 + offset, last: n * 10 + offset }).reversed()
}

fn group(prefix: Str, offset: Int, requires: List<Text>) -> List<Bulletin> {
  List.filled_by(count, n => {
    Bulletin { number: "{prefix}-{n}", serials: spaced(offset), requires, fits: ["SHIM"] }
  })
}

fn main() {
  server = start()
  (chief, _) = add_people()
  (delayed, others) = (group("A", 0, ["FIRST"]), group("B", 5, []))
  all = [Bulletin { number: "FIRST" }] + delayed + others + [Bulletin { number: "LAST" }]
  for batch in all.chunks(50) { publish(chief, batch) }

  // Every B goes ahead of every A.
  hasty = web.Client { ..chief, timeout: 20s }
  publish(hasty, [Bulletin { number: "FIRST-A", replaces: ["FIRST"], requires: ["LAST"] }])

  // No credit applies to any B. The request is nearly 1 MiB.
  publish(hasty, [
    Bulletin {
      number: "MERGED",
      serials: spaced(5),
      fits: ["SHIM"],
      replaces: others.map(each => each.number),
      credits: List.filled(200, Credit { work: ["B-0"], serials: spaced(2, 170) }),
    },
  ])

  _ = exec.stop(server, :kill, 0s)
}
