// Which of a gearbox's bulletins must wait for which. Any two others can be done in either order.
import time { Date }
import ./bulletin { Bulletin, Gearbox, names_part, Part, still_needs }
import ./code_index { CodeIndex, lists }
import ./combination { Combination }
import ./programme as programmes { Programme }
import ./sequence { Step }

// What the gearbox has fitted doesn't come into this, so a wait may be needless.
pub spec fn must_wait(later: Step, earlier: Step, forbidden: [Combination]) -> Bool {
  later.needs.has(earlier.bulletin.number)
    or (any part in later.bulletin.removes + later.bulletin.fits {
      names_part(earlier.bulletin, part)
    })
    or any combination in forbidden {
      touches(later.bulletin, combination) and touches(earlier.bulletin, combination)
    }
}

pub spec fn touches(bulletin: Bulletin, combination: Combination) -> Bool {
  any part in combination.parts { names_part(bulletin, part) }
}

// The gearbox still needs the steps at both positions, and the later must wait for the earlier.
pub spec fn waits_on(programme: Programme, gearbox: Gearbox, later: Int, earlier: Int) -> Bool {
  steps = programme.steps
  0 <= earlier < later < steps.size
    and still_needs(gearbox, steps[earlier].bulletin)
    and still_needs(gearbox, steps[later].bulletin)
    and must_wait(steps[later], steps[earlier], programme.forbidden)
}

// `first` is the first step that the one at `at` waits on, or none if it waits on none.
pub spec fn is_first_wait(first: Int?, programme: Programme, gearbox: Gearbox, at: Int) -> Bool {
  (if first is some(earlier) { waits_on(programme, gearbox, at, earlier) })
    and every earlier in 0..(first else at) { not waits_on(programme, gearbox, at, earlier) }
}

// They're the same step, or the later waits on the earlier, directly or through others.
pub spec fn leads_to(programme: Programme, gearbox: Gearbox, earlier: Int, later: Int) -> Bool {
  decreases later - earlier

  earlier == later or any next in earlier + 1..=later {
    waits_on(programme, gearbox, next, earlier) and leads_to(programme, gearbox, next, later)
  }
}

// `do_by` is the earliest deadline of the steps that the one at `at` leads to, if any has one.
pub spec fn is_do_by(do_by: Date?, programme: Programme, gearbox: Gearbox, at: Int) -> Bool {
  (every later, step in programme.steps {
    if leads_to(programme, gearbox, at, later) and step.bulletin.comply_by is some(deadline) {
      do_by is some(date) and date <= deadline
    }
  })
    and (do_by is none or any later, step in programme.steps {
      leads_to(programme, gearbox, at, later) and step.bulletin.comply_by == do_by
    })
}

// A step must wait for an earlier one just when it depends on a concern that the other affects.
// Going by concerns saves comparing every two steps, for every unit on a page.
type Concern = bulletin(Str) | part(Str) | combination(Int)

// Concerns go by their ids here, which count up from 0.
data Concerns { affects: List<Int>, depends_on: List<Int> }

// This isn't part of a Programme, since a trial has no use for it.
pub type Waits { by_step: List<Concerns>, concern_count: Size }

pub spec fn Waits.are_for(self, programme: Programme) -> Bool {
  steps = programme.steps
  @by_step.size == steps.size and every later in 0..steps.size {
    every earlier in 0..later {
      are_tied(@by_step[later], @by_step[earlier])
        == must_wait(steps[later], steps[earlier], programme.forbidden)
    }
  }
}

spec fn are_tied(later: Concerns, earlier: Concerns) -> Bool {
  any id in later.depends_on { earlier.affects.has(id) }
}

pub fn Waits.new(programme: Programme) -> Waits {
  claim result.are_for(programme)

  by_part = programmes.positions_by_part(programme.forbidden)
  var known = Set<Concern>(), by_step = List<Concerns>()
  for at, Step { bulletin, needs } in programme.steps {
    invariant by_step.size == at and every earlier in 0..at {
      describe(by_step[earlier], programme.steps[earlier], programme.forbidden, known.keys())
    }

    spec before = known.keys()
    shared = ids_of(shared_concerns(bulletin, programme.forbidden, by_part), edit known)
    own = ids_of([:bulletin(bulletin.number)], edit known)
    needed = ids_of(needs.map(need => Concern.bulletin(need)), edit known)
    by_step.push(Concerns { affects: shared + own, depends_on: shared + needed })
    prove describe(by_step[at], programme.steps[at], programme.forbidden, known.keys())
    prove every earlier in 0..at {
      describe(by_step[earlier], programme.steps[earlier], programme.forbidden, known.keys())
    } by {
      ids_last(
        by_step[earlier],
        programme.steps[earlier],
        programme.forbidden,
        before,
        known.keys(),
      )
    }
  }

  prove every later in 0..by_step.size {
    every earlier in 0..later {
      are_tied(by_step[later], by_step[earlier])
        == must_wait(programme.steps[later], programme.steps[earlier], programme.forbidden)
    }
  } by {
    ties_are_waits(
      by_step[later],
      programme.steps[later],
      by_step[earlier],
      programme.steps[earlier],
      programme.forbidden,
      known,
    )
  }

  Waits { by_step, concern_count: known.size }
}

// These are the concerns that the bulletin both affects and depends on.
fn shared_concerns(
  bulletin: Bulletin,
  forbidden: [Combination],
  by_part: CodeIndex,
) -> List<Concern> {
  proved require every part: Part, at: Int {
    lists(by_part, part, at) == (0 <= at < forbidden.size and forbidden[at].parts.has(part))
  }

  claim every concern: Concern {
    result.has(concern) == is_shared(concern, bulletin, forbidden)
  }

  touched = programmes.positions_with_any(bulletin.removes + bulletin.fits, by_part, forbidden.size)
  bulletin.removes.map(part => Concern.part(part))
    + bulletin.fits.map(part => Concern.part(part))
    + touched.map(at => Concern.combination(at))
}

// A concern's id is its position in `known`.
fn ids_of(concerns: [Concern], edit known: Set<Concern>) -> List<Int> {
  from concerns

  claim (old known).keys().is_prefix_of(known.keys())
  claim result.size == concerns.size
    and every at, id in result { known.keys().get(id) == concerns[at] }

  known.extend(concerns)
  concerns.map(concern => known.position(concern) else panic("it was just added"))
}

// This is more than any position or day number. The loops below are much slower on optionals.
const unset = Int.max_value()

// Returns, for each step, the position of the first that it must wait for on this gearbox.
pub fn Waits.first_waits(self, programme: Programme, gearbox: Gearbox) -> List<Int?> {
  proved require @are_for(programme)
  claim result.size == programme.steps.size
  claim every at, first in result { is_first_wait(first, programme, gearbox, at) }

  var firsts = List<Int?>.filled(programme.steps.size, none)
  var first_to_affect = List.filled(@concern_count, unset)
  for at, step in programme.steps {
    // The steps so far have their answers, and each concern has the first of them that affects it.
    invariant every done in 0..at { is_first_wait(firsts[done], programme, gearbox, done) }
    invariant every left in at..firsts.size { firsts[left] is none }
    invariant every id, first in first_to_affect {
      (first == unset or (first < at and @affects(programme, gearbox, first, id)))
        and every earlier in 0..at {
          if @affects(programme, gearbox, earlier, id) { first <= earlier }
        }
    }

    if not step.bulletin.is_due_on(gearbox) { continue }
    first = least_at(first_to_affect, @by_step[at].depends_on)
    if first != unset { firsts[at] = first }
    prove is_first_wait(firsts[at], programme, gearbox, at)
    lower_at(edit first_to_affect, @by_step[at].affects, at)
  }

  firsts
}

// Returns a date for each step, which means something only if the gearbox needs that step.
pub fn Waits.do_by_dates(self, programme: Programme, gearbox: Gearbox) -> List<Date?> {
  proved require @are_for(programme)
  claim result.size == programme.steps.size
  claim every at, step in programme.steps {
    if still_needs(gearbox, step.bulletin) { is_do_by(result[at], programme, gearbox, at) }
  }

  var dates = List<Date?>.filled(programme.steps.size, none)
  var needed_by = List.filled(@concern_count, unset)
  for at, Step { bulletin, .. } in reverse programme.steps {
    // The later steps have their dates, and each concern has the earliest of those that depend on
    // it.
    invariant every done in at..dates.size {
      if still_needs(gearbox, programme.steps[done].bulletin) {
        is_do_by(dates[done], programme, gearbox, done)
      }
    }

    invariant every id, day in needed_by {
      every later in at..dates.size {
        if @depends_on(programme, gearbox, later, id) { day <= day_of(dates[later]) }
      }
    }

    invariant every id, day in needed_by {
      day == unset or any later in at..dates.size {
        @depends_on(programme, gearbox, later, id) and day == day_of(dates[later])
      }
    }

    if not bulletin.is_due_on(gearbox) { continue }
    day = min(day_of(bulletin.comply_by), least_at(needed_by, @by_step[at].affects))
    date = date_of(day)
    prove every later in at + 1..dates.size {
      if waits_on(programme, gearbox, later, at) { day <= day_of(dates[later]) }
    }

    prove day == day_of(bulletin.comply_by) or any later in at + 1..dates.size {
      waits_on(programme, gearbox, later, at) and day == day_of(dates[later])
    }

    proof do_by_follows(date, dates, programme, gearbox, at)
    dates[at] = date
    lower_at(edit needed_by, @by_step[at].depends_on, day)
  }

  dates
}

// No deadline counts as later than any.
pub fn day_of(deadline: Date?) -> Int {
  if deadline is some(date) { date.day_number() } else { unset }
}

fn date_of(day: Int) -> Date? {
  claim day_of(result) == day

  if day == unset { none } else { Date.from_day_number(day) }
}

fn least_at(by_concern: [Int], ids: [Int]) -> Int {
  claim every id in ids { 0 <= id < by_concern.size and result <= by_concern[id] }
  claim result == unset or any id in ids { by_concern.get(id) == result }

  var least = unset
  for id in ids { least = min(least, by_concern[id]) }
  least
}

fn lower_at(edit by_concern: [Int], ids: [Int], value: Int) {
  claim every id, was in old by_concern {
    by_concern[id] == if ids.has(id) { min(was, value) } else { was }
  }

  for id in ids { by_concern[id] = min(by_concern[id], value) }
}

// ## Why going by concerns gives the rule's waits

spec fn is_shared(concern: Concern, bulletin: Bulletin, forbidden: [Combination]) -> Bool {
  match concern {
    :bulletin(_) => false
    :part(part) => any named in bulletin.removes + bulletin.fits { named == part }
    :combination(at) => 0 <= at < forbidden.size and touches(bulletin, forbidden[at])
  }
}

spec fn include(ids: [Int], known: [Concern], concern: Concern) -> Bool {
  any id in ids { known.get(id) == concern }
}

// The ids are those of just this step's concerns.
spec fn describe(ids: Concerns, step: Step, forbidden: [Combination], known: [Concern]) -> Bool {
  (every id in ids.affects + ids.depends_on { 0 <= id < known.size })
    and (every concern: Concern {
      include(ids.affects, known, concern)
        == (is_shared(concern, step.bulletin, forbidden)
          or concern == :bulletin(step.bulletin.number))
    })
    and every concern: Concern {
      include(ids.depends_on, known, concern)
        == (is_shared(concern, step.bulletin, forbidden)
          or any need in step.needs { concern == :bulletin(need) })
    }
}

proof fn ids_last(
  ids: Concerns,
  step: Step,
  forbidden: [Combination],
  known: [Concern],
  more: [Concern],
) {
  require describe(ids, step, forbidden, known), known.is_prefix_of(more)
  claim describe(ids, step, forbidden, more)
}

proof fn ties_are_waits(
  later_ids: Concerns,
  later: Step,
  earlier_ids: Concerns,
  earlier: Step,
  forbidden: [Combination],
  known: Set<Concern>,
) {
  require describe(later_ids, later, forbidden, known.keys())
  require describe(earlier_ids, earlier, forbidden, known.keys())
  claim are_tied(later_ids, earlier_ids) == must_wait(later, earlier, forbidden)

  keys = known.keys()
  prove every id in later_ids.depends_on {
    if earlier_ids.affects.has(id) { must_wait(later, earlier, forbidden) }
  } by {
    prove include(later_ids.depends_on, keys, keys[id])
      and include(earlier_ids.affects, keys, keys[id])
  }

  prove if later.needs.has(earlier.bulletin.number) { are_tied(later_ids, earlier_ids) } by {
    are_tied_by(:bulletin(earlier.bulletin.number), later_ids, earlier_ids, known)
  }

  prove every part in later.bulletin.removes + later.bulletin.fits {
    if names_part(earlier.bulletin, part) { are_tied(later_ids, earlier_ids) }
  } by {
    are_tied_by(:part(part), later_ids, earlier_ids, known)
  }

  prove every at in 0..forbidden.size {
    if touches(later.bulletin, forbidden[at]) and touches(earlier.bulletin, forbidden[at]) {
      are_tied(later_ids, earlier_ids)
    }
  } by {
    are_tied_by(:combination(at), later_ids, earlier_ids, known)
  }
}

// A concern has only one id.
proof fn are_tied_by(concern: Concern, later: Concerns, earlier: Concerns, known: Set<Concern>) {
  require include(later.depends_on, known.keys(), concern),
    include(earlier.affects, known.keys(), concern)
  claim are_tied(later, earlier)
}

// The gearbox still needs the step at `at`, which affects that concern.
spec fn Waits.affects(self, programme: Programme, gearbox: Gearbox, at: Int, id: Int) -> Bool {
  0 <= at < min(programme.steps.size, @by_step.size)
    and still_needs(gearbox, programme.steps[at].bulletin)
    and @by_step[at].affects.has(id)
}

spec fn Waits.depends_on(self, programme: Programme, gearbox: Gearbox, at: Int, id: Int) -> Bool {
  0 <= at < min(programme.steps.size, @by_step.size)
    and still_needs(gearbox, programme.steps[at].bulletin)
    and @by_step[at].depends_on.has(id)
}

// ## Why a deadline passes down every chain of waits

// `date` is the earliest of the step's own deadline and the dates of the steps that wait on it.
proof fn do_by_follows(
  date: Date?,
  dates: [Date?],
  programme: Programme,
  gearbox: Gearbox,
  at: Int,
) {
  require 0 <= at < dates.size, dates.size == programme.steps.size
  require day_of(date) <= day_of(programme.steps[at].bulletin.comply_by)
  require every next in at + 1..dates.size {
    if waits_on(programme, gearbox, next, at) {
      is_do_by(dates[next], programme, gearbox, next) and day_of(date) <= day_of(dates[next])
    }
  }

  require day_of(date) == day_of(programme.steps[at].bulletin.comply_by)
    or any next in at + 1..dates.size {
      waits_on(programme, gearbox, next, at) and day_of(date) == day_of(dates[next])
    }

  claim is_do_by(date, programme, gearbox, at)
}
