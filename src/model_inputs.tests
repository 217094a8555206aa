// Random bulletins, combinations and gearboxes, to try on both the program and the model.
import random { Rng }
import time { Date }
import ./bulletin { Bulletin, Credit, Gearbox, Part, Release }
import ./combination { Combination }
import ./model { fleet_size }
import ./samples { today }
import ./serials { Range, Ranges }

const all_parts: List<Part> = ["P", "Q", "R", "S", "T"]

pub fn some_of<T: Copy>(edit rng: Rng, items: [T], most: Size) -> List<T> {
  rng.sample(items, min(rng.below(most + 1), items.size))
}

fn any_range(edit rng: Rng) -> Range {
  first = rng.below(fleet_size)
  Range { first, last: first + rng.below(fleet_size - first) }
}

// They may overlap, and are in no order.
pub fn any_ranges(edit rng: Rng) -> Ranges {
  if rng.chance(0.4) { return [Range { first: 0, last: fleet_size - 1 }] }
  List.filled_by(1 + rng.below(3), _ => any_range(edit rng))
}

fn any_credit(edit rng: Rng, history: [Bulletin], draft: Bulletin) -> Credit {
  own = history.filter(each => draft.replaces.has(model.current(history, each.number).number))
  pool = if own.is_empty() or rng.chance(0.1) { history } else { own }
  Credit {
    work: rng.sample(pool, min(1 + rng.below(2), pool.size)).map(each => each.number),
    serials: if rng.chance(0.5) { any_ranges(edit rng) } else { none },
  }
}

// Most of these release just what the draft doesn't cover, and the rest are off by one serial.
fn any_releases(edit rng: Rng, draft: Bulletin) -> List<Release> {
  var releases = ["Built right", "Out of service"].map(reason => {
    Release { serials: [], reason: "{reason}, says {draft.number}" }
  })

  for serial in 0..fleet_size {
    if model.includes(draft.serials, serial) == rng.chance(0.04) {
      releases[rng.below(2)].serials.push(Range { first: serial, last: serial })
    }
  }

  releases.filter(release => not release.serials.is_empty())
}

// Most are within a few days of today, so that they often tie.
pub fn any_deadline(edit rng: Rng) -> Date? {
  today.plus_days(if rng.chance(0.8) { rng.below(5) - 2 } else { rng.below(2_000) - 1_000 })
}

fn any_draft(edit rng: Rng, history: [Bulletin]) -> Bulletin {
  numbers = history.map(each => each.number)
  replaceable = if rng.chance(0.85) {
    model.in_force(history).map(each => each.number)
  } else {
    numbers
  }

  var draft = Bulletin {
    number: if rng.chance(0.02) { "B0" } else { "B{history.size}" },
    title: "Change {history.size}",
    serials: any_ranges(edit rng),
    requires: if rng.chance(0.02) { ["NONE"] } else { some_of(edit rng, numbers, rng.below(3)) },
    removes: some_of(edit rng, all_parts, 2),
    fits: some_of(edit rng, all_parts, 2),
    replaces: if rng.chance(0.7) { some_of(edit rng, replaceable, 2) } else { [] },
  }

  if rng.chance(if draft.replaces.is_empty() { 0.4 } else { 0.8 }) {
    draft.comply_by = any_deadline(edit rng)
  }

  if draft.replaces.is_empty() { return draft }

  if rng.chance(0.05) { draft.serials = [] }
  draft.credits = List.filled_by(rng.below(4), _ => any_credit(edit rng, history, draft))
  if rng.chance(0.85) { draft.releases = any_releases(edit rng, draft) }
  draft
}

// Each may name the ones before it, unless that one is flawed.
pub fn any_drafts(edit rng: Rng, history: [Bulletin]) -> List<Bulletin> {
  var drafts = List<Bulletin>(), flawless = copy history
  for _ in 0..if rng.chance(0.5) { 1 } else { 2 + rng.below(2) } {
    draft = any_draft(edit rng, flawless)
    if model.flaws_of(flawless, draft).is_empty() { flawless.push(draft) }
    drafts.push(draft)
  }

  drafts
}

pub fn any_combination(edit rng: Rng) -> Combination {
  Combination { parts: rng.sample(all_parts, 2 + rng.below(2)), reason: "They fret" }
}

// A record as an engineer might enter it, with work that was done in any order.
pub fn any_gearbox(edit rng: Rng, serial: Int, history: [Bulletin]) -> Gearbox {
  Gearbox {
    serial,
    parts: Set.of(some_of(edit rng, all_parts, 2)),
    done: Set.of(some_of(edit rng, history, 3).map(each => each.number)),
  }
}

// Seven bulletins, none of which is a revision. Some change no part.
pub fn any_long_history(edit rng: Rng, most_removed: Size = 2) -> List<Bulletin> {
  var history = List<Bulletin>()
  for n in 0..7 {
    has_parts = rng.chance(0.7)
    history.push(Bulletin {
      number: "B{n}",
      title: "Change {n}",
      serials: any_ranges(edit rng),
      requires: if rng.chance(0.3) {
        some_of(edit rng, history, 1).map(each => each.number)
      } else {
        []
      },
      removes: some_of(edit rng, all_parts, if has_parts { most_removed } else { 0 }),
      fits: some_of(edit rng, all_parts, if has_parts { 2 } else { 0 }),
    })
  }

  history
}

// The seven originals come first, and then revisions and merges of them, several deep.
pub fn any_merged_history(edit rng: Rng) -> List<Bulletin> {
  var history = any_long_history(edit rng)
  for n in 0..1 + rng.below(6) {
    // The last bulletin is often revised again, or named twice.
    standing = model.in_force(history)
    var replaced = rng.sample(standing, min(1 + rng.below(2), standing.size))
    if rng.chance(0.5) { replaced.push(history[history.size - 1]) }
    history.push(Bulletin {
      ..samples.revision("R{n}", Set.of(replaced).keys()),
      replaces: replaced.map(each => each.number),
    })
  }

  history
}

// With this many parts, the records know only some of them, and often from just one place.
pub fn any_of_many_parts(edit rng: Rng, count: Size) -> List<Part> {
  List.filled_by(
    count,
    _ => "P{rng.choice(["", "-", ".", "_", "X"]) else panic("no choice")}{rng.below(12)}",
  )
}
