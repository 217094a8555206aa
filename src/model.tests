// A slow model of the service, written from the spec's words. It takes only types from the program,
// and calls none of its functions, so that one slip can't change both.
//
// model_inputs.tests draws random inputs, and model_checks.tests compares an answer with the
// model's. The tests that use them are in model_direct.tests and model_routes.tests.
import time { Date }
import ./bulletin { Bulletin, Gearbox, Number, Part }
import ./combination { Combination }
import ./flaws { Dropped, Flaw, Named }
import ./plans { Job }
import ./programme { Clash, Problem, Unmet }
import ./reversals { Reversal }
import ./samples { today }
import ./serials { Range }
import ./trial { Verdict }
import ./work { Refusal }

// The fleet is this small so that the model can try every serial.
pub const fleet_size = 5
pub const all_serials: List<Int> = List.filled_by(fleet_size, serial => Int(serial))

pub fn includes(ranges: [Range], serial: Int) -> Bool {
  ranges.any(range => range.first <= serial and serial <= range.last)
}

pub fn current(history: [Bulletin], number: Number) -> Bulletin {
  match history.first_where(each => each.replaces.has(number)) {
    some(newer) => current(history, newer.number)
    none => history.first_where(each => each.number == number) else panic("no such bulletin")
  }
}

pub fn is_settled(bulletin: Bulletin, gearbox: Gearbox) -> Bool {
  gearbox.done.has(bulletin.number) or bulletin.credits.any(credit => {
    gearbox.done.has_all(Set.of(credit.work))
      and (credit.serials is none or includes(credit.serials else [], gearbox.serial))
  })
}

pub fn depends_on_itself(history: [Bulletin], bulletin: Bulletin, path: List<Number>) -> Bool {
  path.has(bulletin.number) or bulletin.requires.any(number => {
    depends_on_itself(history, current(history, number), path + [bulletin.number])
  })
}

pub fn in_force(history: [Bulletin]) -> List<Bulletin> {
  var found = List<Bulletin>()
  for each in history { found.push_unique(current(history, each.number)) }
  found
}

// Each time, the oldest bulletin whose prerequisites are out of the way.
fn in_order(history: [Bulletin]) -> List<Bulletin> {
  var order = List<Bulletin>()
  while in_force(history).first_where(each => {
    not order.has(each) and each.requires.all(number => order.has(current(history, number)))
  }) is some(next) {
    order.push(next)
  }

  order
}

pub fn owed(history: [Bulletin], gearbox: Gearbox) -> List<Bulletin> {
  in_order(history)
    .filter(each => includes(each.serials, gearbox.serial) and not is_settled(each, gearbox))
}

pub fn clashes(forbidden: [Combination], gearbox: Gearbox) -> List<Combination> {
  forbidden.filter(each => gearbox.parts.has_all(Set.of(each.parts)))
}

pub fn after_work(gearbox: Gearbox, bulletin: Bulletin) -> Gearbox {
  Gearbox {
    serial: gearbox.serial,
    parts: gearbox.parts.difference(Set.of(bulletin.removes)).union(Set.of(bulletin.fits)),
    done: gearbox.done.union(Set.of([bulletin.number])),
  }
}

pub fn final_parts(history: [Bulletin], gearbox: Gearbox) -> Set<Part> {
  var now = copy gearbox
  for next in owed(history, gearbox) { now = after_work(now, next) }
  now.parts
}

// Each reason why the gearbox can't have this bulletin done now.
pub fn obstacles(
  history: [Bulletin],
  forbidden: [Combination],
  gearbox: Gearbox,
  next: Bulletin,
) -> List<Problem> {
  unmet = next.requires
    .map(number => current(history, number))
    .filter(need => not is_settled(need, gearbox))
    .map(need => Problem.unmet_prerequisite(Unmet { bulletin: next.number, requires: need.number }))
  created = clashes(forbidden, after_work(gearbox, next))
    .filter(each => not clashes(forbidden, gearbox).has(each))
    .map(combination => Problem.would_create_forbidden(Clash {
      bulletin: next.number,
      combination,
    }))

  unmet + created
}

// The gearbox after each bulletin that it can safely have done, starting with how it is now.
pub fn stages(history: [Bulletin], forbidden: [Combination], gearbox: Gearbox) -> List<Gearbox> {
  var reached: List<Gearbox> = [gearbox], now = copy gearbox
  for next in owed(history, gearbox) {
    if not obstacles(history, forbidden, now, next).is_empty() { break }
    now = after_work(now, next)
    reached.push(now)
  }

  reached
}

// All that's wrong at the point where the gearbox gets stuck. It may be told any one of these.
pub fn first_problems(
  history: [Bulletin],
  forbidden: [Combination],
  gearbox: Gearbox,
) -> List<Problem> {
  reached = stages(history, forbidden, gearbox)
  last = reached[reached.size - 1]
  match owed(history, gearbox).get(reached.size - 1) {
    some(next) => obstacles(history, forbidden, last, next)
    none => clashes(forbidden, last).map(each => Problem.left_with_forbidden(each))
  }
}

fn names_any(bulletin: Bulletin, parts: [Part]) -> Bool {
  parts.any(part => bulletin.removes.has(part) or bulletin.fits.has(part))
}

fn has_to_wait(
  history: [Bulletin],
  forbidden: [Combination],
  later: Bulletin,
  earlier: Bulletin,
) -> Bool {
  later.requires.any(number => current(history, number) == earlier)
    or names_any(later, earlier.removes + earlier.fits)
    or forbidden.any(each => names_any(later, each.parts) and names_any(earlier, each.parts))
}

// `due` is what a gearbox owes.
pub fn first_wait(
  history: [Bulletin],
  forbidden: [Combination],
  due: [Bulletin],
  at: Int,
) -> Number? {
  due[..at].first_where(earlier => has_to_wait(history, forbidden, due[at], earlier))?.number
}

pub fn do_by(history: [Bulletin], forbidden: [Combination], due: [Bulletin], at: Int) -> Date? {
  var dates: List<Date?> = [due[at].comply_by]
  for later in at + 1..due.size {
    if has_to_wait(history, forbidden, due[later], due[at]) {
      dates.push(do_by(history, forbidden, due, later))
    }
  }

  dates.filter_map(date => date).min()
}

pub fn is_late(bulletin: Bulletin) -> Bool {
  bulletin.comply_by is some(deadline) and time.days_between(deadline, today) >= 1
}

// The earliest date first, then those with none. Ties stay as they were.
pub fn earliest_first(jobs: [Job], date_of: fn(Job) -> Date?) -> List<Job> {
  dates = Set.of(jobs.filter_map(job => date_of(job))).keys().sorted()
  dates.flat_map(date => jobs.filter(job => date_of(job) == date))
    + jobs.filter(job => date_of(job) is none)
}

pub fn is_safe_from_the_top(
  history: [Bulletin],
  forbidden: [Combination],
  gearbox: Gearbox,
  jobs: [Job],
) -> Bool {
  var now = copy gearbox
  for job in jobs {
    next = current(history, job.number)
    if not obstacles(history, forbidden, now, next).is_empty() { return false }
    now = after_work(now, next)
  }

  true
}

pub fn refusal_of(
  history: [Bulletin],
  forbidden: [Combination],
  due: [Bulletin],
  ready_count: Int,
  chosen: Bulletin,
) -> Refusal? {
  at = due.find(chosen) else return :not_due
  if at >= ready_count { return :held }
  if first_wait(history, forbidden, due, at) is none { none } else { :out_of_order }
}

pub fn is_released(bulletin: Bulletin, serial: Int) -> Bool {
  bulletin.releases.any(release => includes(release.serials, serial))
}

pub fn was_covered_before(history: [Bulletin], bulletin: Bulletin, serial: Int) -> Bool {
  for at, older in history {
    if not bulletin.replaces.has(older.number) { continue }
    if includes(older.serials, serial) or was_covered_before(history[..at], older, serial) {
      return true
    }
  }

  false
}

pub fn is_credited(bulletin: Bulletin, gearbox: Gearbox) -> Bool {
  includes(bulletin.serials, gearbox.serial)
    and is_settled(bulletin, gearbox)
    and not gearbox.done.has(bulletin.number)
}

pub fn is_covered_later(history: [Bulletin], bulletin: Bulletin, serial: Int) -> Bool {
  newer = history.first_where(each => each.replaces.has(bulletin.number)) else return false
  includes(newer.serials, serial) or is_covered_later(history, newer, serial)
}

pub fn earlier_revisions(history: [Bulletin], bulletin: Bulletin) -> List<Bulletin> {
  var found = List<Bulletin>()
  for at, older in history {
    if bulletin.replaces.has(older.number) {
      found.extend([older] + earlier_revisions(history[..at], older))
    }
  }

  found
}

pub fn is_same_work(history: [Bulletin], one: Bulletin, other: Bulletin) -> Bool {
  one == other
    or earlier_revisions(history, one).has(other)
    or earlier_revisions(history, other).has(one)
}

fn is_left_out(history: [Bulletin], draft: Bulletin, bulletin: Bulletin) -> Bool {
  is_merged = ([draft] + earlier_revisions(history, draft)).any(each => {
    each.replaces.has(bulletin.number) and Set.of(each.replaces).size > 1
  })

  is_merged and draft.credits.any(credit => {
    applies = all_serials.any(serial => {
      includes(bulletin.serials, serial)
        and (credit.serials is none or includes(credit.serials else [], serial))
    })

    named = history.filter(each => credit.work.has(each.number))
    applies and not named.any(each => is_same_work(history, each, bulletin))
  })
}

// All that's wrong with a draft, whatever is in the fleet. It may be told any one of these.
pub fn flaws_of(history: [Bulletin], draft: Bulletin) -> List<Flaw> {
  var found = List<Flaw>()
  known = history.map(each => each.number)
  work = draft.credits.flat_map(credit => credit.work)
  if known.has(draft.number) { found.push(:number_taken) }
  for bulletin in draft.requires + draft.replaces + work {
    if not known.has(bulletin) {
      found.push(:unknown_bulletin(Named { bulletin }))
      continue
    }

    latest = current(history, bulletin).number
    if draft.replaces.has(bulletin) and latest != bulletin {
      found.push(:already_replaced(Named { bulletin }))
    }

    if work.has(bulletin) and not draft.replaces.has(latest) {
      found.push(:credits_unrelated_work(Named { bulletin }))
    }
  }

  for serial in 0..fleet_size {
    if includes(draft.serials, serial) and is_released(draft, serial) {
      found.push(:releases_what_it_covers)
    }
  }

  for earlier in history.filter(each => draft.replaces.has(each.number)) {
    for first in 0..fleet_size {
      for last in first..fleet_size {
        is_kept = includes(draft.serials, last) or is_released(draft, last)
        if is_kept or not includes(earlier.serials, last) { break }
        found.push(:drops_serials(Dropped {
          bulletin: earlier.number,
          serials: Range { first, last },
        }))
      }
    }
  }

  if found.is_empty() and not draft.serials.is_empty() and draft.comply_by is none {
    dated = history.filter(each => each.comply_by is not none).map(each => each.number)
    if draft.replaces.first_where(number => dated.has(number)) is some(bulletin) {
      found.push(:drops_deadline(Named { bulletin }))
    }
  }

  if found.is_empty()
      and history.first_where(each => is_left_out(history, draft, each)) is some(left_out) {
    found.push(:partial_credit(Named { bulletin: left_out.number }))
  }

  if found.is_empty() and not draft.serials.is_empty() and (draft.removes + draft.fits).is_empty() {
    with_parts =
      history.filter(each => not (each.removes + each.fits).is_empty()).map(each => each.number)
    if draft.replaces.first_where(number => with_parts.has(number)) is some(bulletin) {
      found.push(:drops_parts(Named { bulletin }))
    }
  }

  found
}

pub fn first_reversal(history: [Bulletin], drafts: [Bulletin]) -> Reversal? {
  proposed = history + drafts
  (before, after) = (in_order(history), in_order(proposed))
  var swapped = List<(Bulletin, Bulletin)>()
  for at, second in before {
    for first in before[..at] {
      swapped.push((current(proposed, second.number), current(proposed, first.number)))
    }
  }

  for at, ahead in after {
    for behind in after[at + 1..] {
      if swapped.has((ahead, behind))
          and all_serials.any(
            each => includes(ahead.serials, each) and includes(behind.serials, each)
          )
          and names_any(ahead, behind.removes + behind.fits)
          and not behind.requires.any(number => current(proposed, number) == ahead) {
        return Reversal { bulletin: ahead.number, ahead_of: behind.number }
      }
    }
  }

  none
}

// The draft's parts that nothing in the records mentions.
pub fn unknown_parts(
  history: [Bulletin],
  forbidden: [Combination],
  fleet: [Gearbox],
  draft: Bulletin,
) -> List<Part> {
  known = fleet.flat_map(each => each.parts.keys())
    + forbidden.flat_map(each => each.parts)
    + history.flat_map(each => each.removes + each.fits)
  Set.of(draft.removes + draft.fits).keys().filter(part => not known.has(part)).sorted()
}

pub fn nothing_to_remove(
  verdict: Verdict,
  proposed: [Bulletin],
  forbidden: [Combination],
  fleet: [Gearbox],
  draft: Bulletin,
) -> List<Int> {
  if draft.removes.is_empty() or verdict is not :passed | :units_at_risk(_) { return [] }
  fleet
    .filter_map(gearbox => {
      (at, reached) =
        (try owed(proposed, gearbox).find(draft), stages(proposed, forbidden, gearbox))
      is_ready = at < reached.size - 1
      if is_ready and not reached[at].parts.has_any(Set.of(draft.removes)) {
        Int(gearbox.serial)
      } else {
        none
      }
    })
    .sorted()
}
