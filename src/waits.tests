import ./bulletin { Credit, Number, Parts }
import ./samples { gearbox, overhaul, programme_of, sample, serials }

fn fitting(number: Number, fits: Parts) -> Bulletin { Bulletin { ..sample(number), fits } }
fn removing(number: Number, removes: Parts) -> Bulletin { Bulletin { ..sample(number), removes } }

// Returns each wait as "later>earlier".
fn waits_in(published: List<Bulletin>, forbidden: List<Parts>, unit: Gearbox = gearbox(1)) -> Text {
  programme = programme_of(published, forbidden)
  numbers = programme.steps.map(step => step.bulletin.number)
  var found = List<Text>()
  for at, first in Waits(programme).first_waits(programme, unit) {
    if first is some(earlier) { found.push("{numbers[at]}>{numbers[earlier]}") }
  }

  found.join(" ")
}

test "a bulletin waits for the latest revision of its prerequisite" {
  published: List<Bulletin> = [
    sample("A"),
    sample("B", requires: ["A"]),
    sample("C", requires: ["A"]),
    sample("A2", replaces: ["A"]),
  ]
  expect waits_in(published, []) == "B>A2 C>A2"
}

test "two bulletins that name the same part go in order, whether they remove it or fit it" {
  first = each(fitting("A", ["P"]), removing("A", ["P"]))
  expect waits_in([first, each(fitting("B", ["P"]), removing("B", ["P"]))], []) == "B>A"
  expect waits_in([first, fitting("B", ["Q"])], []) == ""
}

test "two bulletins go in order if one combination has a part of each, whatever is fitted" {
  published: List<Bulletin> = [removing("A", ["P"]), removing("B", ["Q"])]
  expect waits_in(published, [["P", "Q", "NEVER-FITTED"]]) == "B>A"
  expect waits_in(published, [["P", "R"], ["R", "Q"]]) == ""
}

test "a part isn't mistaken for a bulletin with the same number" {
  expect waits_in([sample("A"), fitting("B", ["A"])], []) == ""
}

test "a bulletin is told the first that it waits for, among those that the gearbox still needs" {
  forbidden: List<Parts> = [["GEAR-2", "SHAFT-1"]]
  expect waits_in(overhaul(), forbidden) == "SB-4>SB-2 SB-5>SB-3"
  expect waits_in(overhaul(), forbidden, gearbox(1, done: ["SB-2", "SB-3"])) == "SB-5>SB-4"

  published: List<Bulletin> = [
    Bulletin { ..fitting("ELSEWHERE", ["P"]), serials: serials(2, 9) },
    sample("A"),
    Bulletin { ..fitting("A2", ["P"]), replaces: ["A"], credits: [Credit { work: ["A"] }] },
    fitting("B", ["P"]),
  ]
  expect waits_in(published, [], gearbox(1, done: ["A"])) == ""
}
