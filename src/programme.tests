import ./bulletin { Credit, Parts }
import ./samples { first_gear, fretting, gearbox, new_shaft, programme_of, sample, serials }

const clashing: Parts = ["GEAR-2", "SHAFT-1"]

fn problem_of(published: List<Bulletin>, unit: Gearbox) -> Problem? {
  programme_of(published, [clashing]).try_on(unit).stop?.problem
}

test "no step may create a forbidden combination, even if the next would cure it" {
  original = gearbox(1, ["GEAR-1", "SHAFT-1"])
  expect problem_of([new_shaft(), first_gear()], original) == none
  expect problem_of([first_gear(), new_shaft()], original)
    == :would_create_forbidden(Clash { bulletin: "SB-1", combination: fretting(clashing) })
}

test "one bulletin can change both parts at once" {
  both = Bulletin { ..sample("BOTH"), removes: ["GEAR-1", "SHAFT-1"], fits: ["GEAR-2", "SHAFT-2"] }
  expect problem_of([both], gearbox(1, ["GEAR-1", "SHAFT-1"])) == none
}

test "a combination that's there already has to be gone by the end" {
  expect problem_of([first_gear(), new_shaft()], gearbox(1, clashing)) == none
  expect problem_of([first_gear()], gearbox(1, clashing))
    == :left_with_forbidden(fretting(clashing))
  expect problem_of([new_shaft()], gearbox(101, clashing))
    == :left_with_forbidden(fretting(clashing))
  expect problem_of([new_shaft()], gearbox(1, clashing, done: ["SHAFT"]))
    == :left_with_forbidden(fretting(clashing))
}

test "a prerequisite has to be done already, or be due on the same gearbox" {
  published: List<Bulletin> = [
    Bulletin { ..sample("A"), serials: serials(1, 50) },
    sample("B", requires: ["A"]),
  ]
  expect problem_of(published, gearbox(50)) == none
  expect problem_of(published, gearbox(51, done: ["A"])) == none
  expect problem_of(published, gearbox(51))
    == :unmet_prerequisite(Unmet { bulletin: "B", requires: "A" })
}

test "an old revision meets a prerequisite only if the latest one credits it" {
  earlier: List<Bulletin> = [sample("A"), sample("B", requires: ["A"])]
  narrowed = Bulletin { ..sample("A2", replaces: ["A"]), serials: serials(1, 50) }
  crediting = Bulletin { ..narrowed, credits: [Credit { work: ["A"] }] }
  expect problem_of(earlier + [crediting], gearbox(51, done: ["A"])) == none
  expect problem_of(earlier + [narrowed], gearbox(51, done: ["A"]))
    == :unmet_prerequisite(Unmet { bulletin: "B", requires: "A2" })
}
