// Which of a gearbox's bulletins must wait for which. Any two others can be done in either order.
import time { Date }
import ./bulletin { Bulletin, Gearbox, names_part, Part, still_needs }
import ./combination { Combination }
import ./ordering { Step }
import ./programme as programmes { PositionsByPart, Programme }

// What the gearbox has fitted doesn't come into this, so a wait may be needless.
pub spec fn must_wait(later: Step, earlier: Step, forbidden: [Combination]) -> Bool {
  later.needs.has(earlier.bulletin.number)
    or (any part: Part {
      names_part(later.bulletin, part) and names_part(earlier.bulletin, part)
    })
    or any combination in forbidden {
      touches(later.bulletin, combination) and touches(earlier.bulletin, combination)
    }
}

pub spec fn touches(bulletin: Bulletin, combination: Combination) -> Bool {
  any part in combination.parts { names_part(bulletin, part) }
}

// The gearbox still needs the steps at both positions, and the later must wait for the earlier.
pub spec fn waits_on(programme: Programme, gearbox: Gearbox, later: Int, earlier: Int) -> Bool {
  steps = programme.steps
  0 <= earlier < later < steps.size
    and still_needs(gearbox, steps[earlier].bulletin)
    and still_needs(gearbox, steps[later].bulletin)
    and must_wait(steps[later], steps[earlier], programme.forbidden)
}

// `first` is the first step that the one at `at` waits on, or none if it waits on none.
pub spec fn is_first_wait(first: Int?, programme: Programme, gearbox: Gearbox, at: Int) -> Bool {
  (if first is some(earlier) { waits_on(programme, gearbox, at, earlier) })
    and every earlier in 0..(first else at) { not waits_on(programme, gearbox, at, earlier) }
}

// They're the same step, or the later waits on the earlier, directly or through others.
pub spec fn leads_to(programme: Programme, gearbox: Gearbox, earlier: Int, later: Int) -> Bool {
  decreases later - earlier

  earlier == later or any next in earlier + 1..=later {
    waits_on(programme, gearbox, next, earlier) and leads_to(programme, gearbox, next, later)
  }
}

// `do_by` is the earliest deadline of the steps that the one at `at` leads to, if any has one.
pub spec fn is_do_by(do_by: Date?, programme: Programme, gearbox: Gearbox, at: Int) -> Bool {
  (every later, step in programme.steps {
    if leads_to(programme, gearbox, at, later) and step.bulletin.comply_by is some(deadline) {
      do_by is some(date) and date <= deadline
    }
  })
    and (do_by is none or any later, step in programme.steps {
      leads_to(programme, gearbox, at, later) and step.bulletin.comply_by == do_by
    })
}

// A step must wait for an earlier one just when it depends on a concern that the other affects.
// Going by concerns saves comparing every two steps, for every unit on a page.
type Concern = bulletin(Str) | part(Str) | combination(Int)

// Concerns go by their ids here, which count up from 0.
data Concerns { affects: List<Int>, depends_on: List<Int> }

// This isn't part of a Programme, since a trial has no use for it.
pub type Waits { by_step: List<Concerns>, concern_count: Size }

pub spec fn Waits.are_for(self, programme: Programme) -> Bool {
  steps = programme.steps
  @by_step.size == steps.size and every later in 0..steps.size {
    every earlier in 0..later {
      are_tied(@by_step[later], @by_step[earlier])
        == must_wait(steps[later], steps[earlier], programme.forbidden)
    }
  }
}

spec fn are_tied(later: Concerns, earlier: Concerns) -> Bool {
  any id in later.depends_on { earlier.affects.has(id) }
}

pub fn Waits.new(programme: Programme) -> Waits {
  claim result.are_for(programme)

  by_part = programmes.positions_by_part(programme.forbidden)
  var known = Set<Concern>(), by_step = List<Concerns>()
  for Step { bulletin, needs } in programme.steps {
    shared = ids_of(shared_concerns(bulletin, by_part, programme.forbidden.size), edit known)
    own = ids_of([:bulletin(bulletin.number)], edit known)
    needed = ids_of(needs.map(need => Concern.bulletin(need)), edit known)
    by_step.push(Concerns { affects: shared + own, depends_on: shared + needed })
  }

  Waits { by_step, concern_count: known.size }
}

// These are the concerns that the bulletin both affects and depends on.
fn shared_concerns(bulletin: Bulletin, by_part: PositionsByPart, total: Size) -> List<Concern> {
  touched = programmes.positions_with_any(bulletin.removes + bulletin.fits, by_part, total)
  bulletin.removes.map(part => Concern.part(part))
    + bulletin.fits.map(part => Concern.part(part))
    + touched.map(at => Concern.combination(at))
}

// A concern's id is its position in `known`.
fn ids_of(concerns: [Concern], edit known: Set<Concern>) -> List<Int> {
  from concerns

  known.extend(concerns)
  concerns.map(concern => known.position(concern) else panic("it was just added"))
}

// This is more than any position or day number. The loops below are much slower on optionals.
const unset = Int.max_value()

// Returns, for each step, the position of the first that it must wait for on this gearbox.
pub fn Waits.first_waits(self, programme: Programme, gearbox: Gearbox) -> List<Int?> {
  proved require @are_for(programme)
  claim result.size == programme.steps.size
  claim every at, first in result { is_first_wait(first, programme, gearbox, at) }

  var firsts = List<Int?>.filled(programme.steps.size, none)
  var first_to_affect = List.filled(@concern_count, unset)
  for at, step in programme.steps {
    if not step.bulletin.is_due_on(gearbox) { continue }
    first = least_at(first_to_affect, @by_step[at].depends_on)
    if first != unset { firsts[at] = first }
    lower_at(edit first_to_affect, @by_step[at].affects, at)
  }

  firsts
}

// Returns a date for each step, which means something only if the gearbox needs that step.
pub fn Waits.do_by_dates(self, programme: Programme, gearbox: Gearbox) -> List<Date?> {
  proved require @are_for(programme)
  claim result.size == programme.steps.size
  claim every at, step in programme.steps {
    if still_needs(gearbox, step.bulletin) { is_do_by(result[at], programme, gearbox, at) }
  }

  var dates = List<Date?>.filled(programme.steps.size, none)
  var needed_by = List.filled(@concern_count, unset)
  for at, Step { bulletin, .. } in reverse programme.steps {
    if not bulletin.is_due_on(gearbox) { continue }
    day = min(day_of(bulletin.comply_by), least_at(needed_by, @by_step[at].affects))
    if day == unset { continue }
    dates[at] = Date.from_day_number(day)
    lower_at(edit needed_by, @by_step[at].depends_on, day)
  }

  dates
}

fn day_of(deadline: Date?) -> Int {
  if deadline is some(date) { date.day_number() } else { unset }
}

fn least_at(by_concern: [Int], ids: [Int]) -> Int {
  var least = unset
  for id in ids { least = min(least, by_concern[id]) }
  least
}

fn lower_at(edit by_concern: [Int], ids: [Int], value: Int) {
  for id in ids { by_concern[id] = min(by_concern[id], value) }
}
