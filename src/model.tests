// Runs random histories of a small fleet, and compares each verdict and plan with a slow model
// that's written from the spec's words. The model calls none of the program's functions.
import json
import random { Rng }
import server/store
import ./bulletin { Bulletin, Credit, Gearbox, Number, Part, Release }
import ./combination { Combination }
import ./fleet { Unit, Units }
import ./plans { Planner }
import ./serials { Range }
import ./trial { Verdict }
import ./work

const fleet_size = 4
const all_parts: List<Part> = ["P", "Q", "R", "S", "T"]

// The model

fn includes(ranges: [Range], serial: Int) -> Bool {
  ranges.any(range => range.first <= serial and serial <= range.last)
}

fn current(history: [Bulletin], number: Number) -> Bulletin {
  match history.first_where(each => each.replaces.has(number)) {
    some(newer) => current(history, newer.number)
    none => history.first_where(each => each.number == number) else panic("no such bulletin")
  }
}

fn is_settled(bulletin: Bulletin, gearbox: Gearbox) -> Bool {
  gearbox.done.has(bulletin.number) or bulletin.credits.any(credit => {
    gearbox.done.has_all(Set.of(credit.work))
      and (credit.serials is none or includes(credit.serials else [], gearbox.serial))
  })
}

fn depends_on_itself(history: [Bulletin], bulletin: Bulletin, path: List<Number>) -> Bool {
  path.has(bulletin.number) or bulletin.requires.any(number => {
    depends_on_itself(history, current(history, number), path + [bulletin.number])
  })
}

fn in_force(history: [Bulletin]) -> List<Bulletin> {
  var found = List<Bulletin>()
  for each in history { found.push_unique(current(history, each.number)) }
  found
}

// What the gearbox owes: each time, the oldest bulletin whose prerequisites are out of the way.
fn owed(history: [Bulletin], gearbox: Gearbox) -> List<Bulletin> {
  var order = List<Bulletin>()
  while in_force(history).first_where(each => {
    not order.has(each) and each.requires.all(number => order.has(current(history, number)))
  }) is some(next) {
    order.push(next)
  }

  order.filter(each => includes(each.serials, gearbox.serial) and not is_settled(each, gearbox))
}

fn clashes(forbidden: [Combination], gearbox: Gearbox) -> List<Combination> {
  forbidden.filter(each => gearbox.parts.has_all(Set.of(each.parts)))
}

// The gearbox after each bulletin that it can safely have done, starting with how it is now.
fn stages(history: [Bulletin], forbidden: [Combination], gearbox: Gearbox) -> List<Gearbox> {
  var reached: List<Gearbox> = [gearbox], now = copy gearbox
  for next in owed(history, gearbox) {
    if not next.requires.all(number => is_settled(current(history, number), now)) { break }
    had = clashes(forbidden, now)
    now.parts = now.parts.difference(Set.of(next.removes)).union(Set.of(next.fits))
    now.done.add(next.number)
    if not clashes(forbidden, now).all(each => had.has(each)) { break }
    reached.push(now)
  }

  reached
}

fn is_at_risk(history: [Bulletin], forbidden: [Combination], gearbox: Gearbox) -> Bool {
  reached = stages(history, forbidden, gearbox)
  reached.size <= owed(history, gearbox).size
    or not clashes(forbidden, reached[reached.size - 1]).is_empty()
}

fn is_flawed(history: [Bulletin], draft: Bulletin) -> Bool {
  draft.replaces.any(number => current(history, number).number != number)
    or draft.credits.any(credit => {
      credit.work.any(number => not draft.replaces.has(current(history, number).number))
    })
    or List.filled_by(fleet_size, serial => serial).any(serial => {
      was_covered = draft.replaces.any(number => includes(current(history, number).serials, serial))
      is_released = draft.releases.any(release => includes(release.serials, serial))
      if includes(draft.serials, serial) { is_released } else { was_covered and not is_released }
    })
}

// Random inputs

fn some_of<T: Copy>(edit rng: Rng, items: [T], most: Size) -> List<T> {
  rng.sample(items, min(rng.below(most + 1), items.size))
}

fn any_range(edit rng: Rng) -> Range {
  if rng.chance(0.5) { return Range { first: 0, last: fleet_size - 1 } }
  first = rng.below(fleet_size)
  Range { first, last: first + rng.below(fleet_size - first) }
}

fn any_draft(edit rng: Rng, history: [Bulletin]) -> Bulletin {
  numbers = history.map(each => each.number)
  var draft = Bulletin {
    number: "B{history.size}",
    title: "A change",
    serials: [any_range(edit rng)],
    requires: some_of(edit rng, numbers, 2),
    removes: some_of(edit rng, all_parts, 2),
    fits: some_of(edit rng, all_parts, 2),
    replaces: if rng.chance(0.6) { some_of(edit rng, numbers, 2) } else { [] },
  }

  if draft.replaces.is_empty() { return draft }

  if rng.chance(0.6) {
    work = rng.sample(if rng.chance(0.6) { draft.replaces } else { numbers }, 1)
    draft.credits = [
      Credit { work, serials: if rng.chance(0.5) { [any_range(edit rng)] } else { none } },
    ]
  }

  if rng.chance(0.4) {
    last = rng.below(fleet_size - 1)
    draft.serials = [Range { first: 0, last }]
    released = Range { first: last + rng.below(2), last: fleet_size - 1 }
    draft.releases = [Release { serials: [released], reason: "Built right" }]
  }

  draft
}

// The comparison

fn check_verdict(
  history: [Bulletin],
  draft: Bulletin,
  forbidden: [Combination],
  fleet: [Gearbox],
) -> Verdict {
  var units: Units = store.Table()
  for gearbox in fleet {
    units.insert(gearbox.serial, Unit { operator: "N", version: "v", gearbox })
  }

  proposed = history + [draft]
  verdict = trial.judge(proposed, history.size, forbidden, units)
  if is_flawed(history, draft) {
    expect verdict is :flawed_draft(_)
  } else if in_force(proposed).any(each => depends_on_itself(proposed, each, [])) {
    expect verdict is :circular_prerequisites
  } else {
    at_risk = fleet.filter(each => is_at_risk(proposed, forbidden, each)).map(each => each.serial)
    found = if verdict is :units_at_risk(risk) { risk.units.map(each => each.serial) } else { [] }
    expect found == at_risk and (verdict is :passed) == at_risk.is_empty()
  }

  verdict
}

fn check_plan(history: [Bulletin], forbidden: [Combination], gearbox: Gearbox) {
  planner = Planner(history, forbidden)
  plan = planner.plan_for(gearbox)
  reached = stages(history, forbidden, gearbox)
  expect (plan.ready + plan.held).map(each => each.number)
    == owed(history, gearbox).map(each => each.number)
  expect plan.ready.size == reached.size - 1
  expect plan.forbidden_now == clashes(forbidden, gearbox)

  // The operator can really follow the plan, and nothing else is accepted along the way.
  var now = copy gearbox
  for at in 0..=plan.ready.size {
    next = plan.ready.get(at)?.number
    for other in history {
      if next != other.number {
        expect work.carry_out(planner.programme, edit now, other.number) fails _
      }
    }

    work.carry_out(planner.programme, edit now, next else break)
    expect now == reached[at + 1]
  }

  // A gearbox that a bulletin once covered is still covered, or is told why it isn't.
  for earlier in history {
    latest = current(history, earlier.number)
    if includes(earlier.serials, gearbox.serial) and not includes(latest.serials, gearbox.serial) {
      expect plan.released.any(notice => current(history, notice.by) == latest)
    }
  }
}

// Returns the verdict on each draft.
fn run_history(seed: u64) -> List<Verdict> {
  var rng = random.new(seed)
  var history = List<Bulletin>()
  var forbidden = List<Combination>()
  var verdicts = List<Verdict>()
  var fleet = List.filled_by(fleet_size, serial => {
    Gearbox { serial, parts: Set.of(some_of(edit rng, all_parts, 2)), done: Set() }
  })

  for _ in 0..25 {
    if rng.chance(0.2) {
      combination = Combination {
        parts: rng.sample(all_parts, 2 + rng.below(2)),
        reason: "They fret",
      }

      forbidden = some_of(edit rng, forbidden, 2) + [combination]
    }

    draft = any_draft(edit rng, history)
    verdict = check_verdict(history, draft, forbidden, fleet)
    if verdict is :passed { history.push(draft) }
    verdicts.push(verdict)

    for edit gearbox in fleet {
      check_plan(history, forbidden, gearbox)
      if rng.chance(0.4) {
        gearbox = rng.choice(stages(history, forbidden, gearbox)) else panic("no stage")
      }
    }
  }

  verdicts
}

test "verdicts, plans and work agree with the model" (seed: u64) {
  set_time_limit(2m)
  _ = run_history(seed)
}

test "the random histories reach every kind of verdict" {
  verdicts = List.filled_by(30, seed => run_history(u64(seed))).flat_map(each => each)
  expect verdicts.count(each => each is :passed) > 150
  for kind in [
    "already_replaced",
    "credits_unrelated_work",
    "releases_what_it_covers",
    "drops_serials",
    "circular_prerequisites",
    "unmet_prerequisite",
    "would_create_forbidden",
    "left_with_forbidden",
  ] {
    expect json.encode(verdicts).contains(kind)
  }
}
