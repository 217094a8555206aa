import random
import server/scenarios
import ./bulletin { Credit, Release }
import ./samples { cancellation, date, first_gear, sample }
import ./scenes { add_draft, chief_of_small_fleet, publish, with_server }

// A1 was replaced by A2, and B stands alone.
fn history() -> List<Bulletin> { [sample("A1"), sample("B"), sample("A2", replaces: ["A1"])] }

fn named(bulletin: Number) -> Named { Named { bulletin } }

test "a draft needs a new number, and can name only earlier bulletins" {
  expect find_flaw(history(), sample("C", requires: ["A1", "B"])) == none
  expect find_flaw(history(), sample("A1")) == :number_taken
  expect find_flaw(history(), sample("C", requires: ["C"])) == :unknown_bulletin(named("C"))
  expect find_flaw(history(), sample("C", replaces: ["Z"])) == :unknown_bulletin(named("Z"))
  expect find_flaw(history(), sample("C", replaces: ["A1"])) == :already_replaced(named("A1"))
}

fn crediting(work: Number) -> Bulletin {
  Bulletin { ..sample("A3", replaces: ["A2"]), credits: [Credit { work: [work] }] }
}

test "a draft can credit only its own earlier revisions" {
  expect find_flaw(history(), crediting(each("A1", "A2"))) == none
  expect find_flaw(history(), crediting("B")) == :credits_unrelated_work(named("B"))
  expect find_flaw(history(), crediting("Z")) == :unknown_bulletin(named("Z"))
}

// It covers serials 1 to 60 of B's 100, and releases those from `first_released` on.
fn narrowed(first_released: serials.Serial) -> Bulletin {
  Bulletin {
    ..sample("B2", replaces: ["B"]),
    serials: samples.serials(1, 60),
    releases: [Release { serials: samples.serials(first_released, 100), reason: "Built right" }],
  }
}

test "a revision either covers or releases each of the old serials" {
  expect find_flaw(history(), narrowed(61)) == none
  expect find_flaw(history(), narrowed(60)) == :releases_what_it_covers
  expect find_flaw(history(), narrowed(62))
    == :drops_serials(Dropped { bulletin: "B", serials: Range { first: 61, last: 61 } })
}

test "a bulletin that replaces two answers for the serials of both" {
  wide = Bulletin { ..sample("W"), serials: samples.serials(1, 150) }
  expect find_flaw(history() + [wide], sample("M", replaces: ["B", "W"]))
    == :drops_serials(Dropped { bulletin: "W", serials: Range { first: 101, last: 150 } })
}

// Of these, B and C have deadlines.
fn urgent_history() -> List<Bulletin> {
  comply_by = date("2030-06-15")
  [sample("A"), Bulletin { ..sample("B"), comply_by }, Bulletin { ..sample("C"), comply_by }]
}

test "a revision may move a deadline either way, but can't forget it" {
  merged = sample("M", replaces: ["A", "C", "B"])
  expect find_flaw(urgent_history(), merged) == :drops_deadline(named("C"))
  expect find_flaw(urgent_history(), sample("A2", replaces: ["A"])) == none

  moved = Bulletin { ..merged, comply_by: date(each("2020-01-01", "2099-01-01")) }
  expect find_flaw(urgent_history(), moved) == none
}

test "a cancellation needs no deadline" {
  expect find_flaw(urgent_history(), cancellation("B2", "B")) == none
}

test "a cancellation ends its bulletin's deadline" {
  cancelled = urgent_history() + [cancellation("B2", "B")]
  expect find_flaw(cancelled, sample("B3", replaces: ["B2"])) == none
}

test "a draft that forgets a deadline is told the flaws in its serials first" {
  expect find_flaw(urgent_history(), narrowed(61)) == :drops_deadline(named("B"))
  expect find_flaw(urgent_history(), narrowed(60)) == :releases_what_it_covers
  expect find_flaw(urgent_history(), narrowed(62)) is some(:drops_serials(_))
}

// B only fits a part. C only removes one, and has a deadline.
fn history_with_parts() -> List<Bulletin> {
  [
    sample("A"),
    Bulletin { ..sample("B"), fits: ["SHIM"] },
    Bulletin { ..sample("C"), removes: ["PLATE"], comply_by: date("2030-06-15") },
  ]
}

test "a revision may change its parts, but can't forget them all" {
  merged = Bulletin { ..sample("M", replaces: ["A", "C", "B"]), comply_by: date("2030-06-15") }
  expect find_flaw(history_with_parts(), merged) == :drops_parts(named("C"))
  expect find_flaw(history_with_parts(), sample("B2", replaces: ["B"])) == :drops_parts(named("B"))
  expect find_flaw(history_with_parts(), sample("A2", replaces: ["A"])) == none
  expect find_flaw(history_with_parts(), Bulletin { ..merged, removes: ["SEAL"] }) == none
  expect find_flaw(history_with_parts(), Bulletin { ..merged, fits: ["SEAL"] }) == none
}

test "a forgotten deadline is told first, then a partial credit, and then forgotten parts" {
  merged = Bulletin { ..sample("M", replaces: ["A", "C", "B"]), credits: [Credit { work: ["A"] }] }
  expect find_flaw(history_with_parts(), merged) == :drops_deadline(named("C"))
  expect find_flaw(history_with_parts(), Bulletin { ..merged, comply_by: date("2030-06-15") })
    == :partial_credit(named("B"))
}

// About as many ranges as fit in one request.
const most_released = 35_000

fn releasing(ranges: [Range]) -> Bulletin {
  releases = ranges.chunks(1_000).map(chunk => Release { serials: chunk, reason: "Scrapped" })
  cancellation("A2", "A", releases)
}

test "a revision that releases very many ranges is checked in good time" {
  earlier = Bulletin {
    ..sample("A"),
    serials: List.filled(1_000, Range { first: 0, last: most_released - 1 }),
  }

  singles = List.filled_by(most_released, serial => Range { first: serial, last: serial })
  expect find_flaw([earlier], releasing(singles)) == none
}

type Order = rising | falling | shuffled

test "a serial that's left out of very many ranges is found in good time" (seed: u64) {
  var rng = random.new(seed)
  wide = List.filled_by(1_000, _ => Range { first: rng.below(100), last: most_released })
  missing = most_released - rng.below(most_released / 2)
  var singles = List.filled_by(most_released, serial => Range { first: serial, last: serial })
  singles.retain(single => single.first != missing)
  match each(Order.all) {
    :rising => {}
    :falling => singles.reverse()
    :shuffled => rng.shuffle(edit singles)
  }

  // Only the last range reaches the missing serial, so all the others have to be searched first.
  short = wide[1..].map(range => Range { ..range, last: missing - 1 })
  earlier = Bulletin { ..sample("A"), serials: short + wide[..1] }
  expect find_flaw([earlier], releasing(singles))
    == :drops_serials(Dropped { bulletin: "A", serials: Range { first: missing, last: missing } })
}

// Through the routes

test "a revision that narrows its serials has to release the rest" with scenarios {
  with_server(() => {
    chief = chief_of_small_fleet()
    expect publish(chief, [sample("A")]).status() == 201
    narrowed = Bulletin { ..sample("A2", replaces: ["A"]), serials: samples.serials(11, 100) }
    expect publish(chief, [narrowed]).json_at("verdict.flaw")
      == `{"kind":"drops_serials","bulletin":"A","serials":{"first":1,"last":10}}`

    release = Release { serials: samples.serials(1, 10), reason: "Built right" }
    expect publish(chief, [Bulletin { ..narrowed, releases: [release] }]).status() == 201
  })
}

test "a revision that forgets a deadline is refused" with scenarios {
  scenes.with_overhaul((chief, _) => {
    forgetful = Bulletin {
      ..samples.overhaul()[3],
      number: "SB-4A",
      replaces: ["SB-4"],
      comply_by: none,
    }

    report = chief.get("/trial?draft={add_draft(chief, forgetful)}")
    expect report.text_at("verdict.kind") == "flawed_draft"
    expect report.json_at("verdict.flaw") == `{"kind":"drops_deadline","bulletin":"SB-4"}`

    refused = publish(chief, [forgetful])
    expect refused.status() == 409 and refused.text_at("error") == "refused"
    expect publish(chief, [Bulletin { ..forgetful, comply_by: date("2099-09-01") }]).status() == 201
  })
}

test "a revision that forgets its parts is refused, but a cancellation needs none" with scenarios {
  scenes.with_published([first_gear(), samples.second_gear(), samples.new_seal()], (chief, _) => {
    forgetful = sample("SB-1A", replaces: ["SB-1"])
    scenes.expect_refusal(
      chief,
      [forgetful],
      `{"kind":"flawed_draft","draft":"SB-1A","flaw":{"kind":"drops_parts","bulletin":"SB-1"}}`,
    )

    expect scenes.try_out(chief, [cancellation("SB-1A", "SB-1")]).text_at("verdict.kind")
      == "passed"
  })
}
