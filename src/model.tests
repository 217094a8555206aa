// Runs random histories of a small fleet, and compares each verdict and plan with a slow model
// that's written from the spec's words. The model calls none of the program's functions.
import json { Json }
import random { Rng }
import tasks
import time { Date }
import server/scenarios { kill, start, TestClient }
import ./bulletin { Bulletin, Credit, Gearbox, Number, Part, Release }
import ./combination { Combination }
import ./compliance { Counts, Outstanding }
import ./flaws { Dropped, Flaw, Named }
import ./plans { Job, Plan, Planner }
import ./programme { Clash, Problem, Unmet }
import ./releases { Notice }
import ./reversals { Reversal }
import ./samples { operator_of, table_of, today }
import ./scenes {
  add_draft, add_operator, add_unit, hire, proposal_of, publish_during, record_work, with_server,
}
import ./serials { Range, Ranges }
import ./trial { Effect, Verdict }
import ./urgency
import ./work

const fleet_size = 5
const all_serials: List<Int> = List.filled_by(fleet_size, serial => Int(serial))
const all_parts: List<Part> = ["P", "Q", "R", "S", "T"]

// The model

fn includes(ranges: [Range], serial: Int) -> Bool {
  ranges.any(range => range.first <= serial and serial <= range.last)
}

fn current(history: [Bulletin], number: Number) -> Bulletin {
  match history.first_where(each => each.replaces.has(number)) {
    some(newer) => current(history, newer.number)
    none => history.first_where(each => each.number == number) else panic("no such bulletin")
  }
}

fn is_settled(bulletin: Bulletin, gearbox: Gearbox) -> Bool {
  gearbox.done.has(bulletin.number) or bulletin.credits.any(credit => {
    gearbox.done.has_all(Set.of(credit.work))
      and (credit.serials is none or includes(credit.serials else [], gearbox.serial))
  })
}

fn depends_on_itself(history: [Bulletin], bulletin: Bulletin, path: List<Number>) -> Bool {
  path.has(bulletin.number) or bulletin.requires.any(number => {
    depends_on_itself(history, current(history, number), path + [bulletin.number])
  })
}

fn in_force(history: [Bulletin]) -> List<Bulletin> {
  var found = List<Bulletin>()
  for each in history { found.push_unique(current(history, each.number)) }
  found
}

// Each time, the oldest bulletin whose prerequisites are out of the way.
fn in_order(history: [Bulletin]) -> List<Bulletin> {
  var order = List<Bulletin>()
  while in_force(history).first_where(each => {
    not order.has(each) and each.requires.all(number => order.has(current(history, number)))
  }) is some(next) {
    order.push(next)
  }

  order
}

fn owed(history: [Bulletin], gearbox: Gearbox) -> List<Bulletin> {
  in_order(history)
    .filter(each => includes(each.serials, gearbox.serial) and not is_settled(each, gearbox))
}

fn clashes(forbidden: [Combination], gearbox: Gearbox) -> List<Combination> {
  forbidden.filter(each => gearbox.parts.has_all(Set.of(each.parts)))
}

fn after_work(gearbox: Gearbox, bulletin: Bulletin) -> Gearbox {
  Gearbox {
    serial: gearbox.serial,
    parts: gearbox.parts.difference(Set.of(bulletin.removes)).union(Set.of(bulletin.fits)),
    done: gearbox.done.union(Set.of([bulletin.number])),
  }
}

fn final_parts(history: [Bulletin], gearbox: Gearbox) -> Set<Part> {
  var now = copy gearbox
  for next in owed(history, gearbox) { now = after_work(now, next) }
  now.parts
}

// Each reason why the gearbox can't have this bulletin done now.
fn obstacles(
  history: [Bulletin],
  forbidden: [Combination],
  gearbox: Gearbox,
  next: Bulletin,
) -> List<Problem> {
  unmet = next.requires
    .map(number => current(history, number))
    .filter(need => not is_settled(need, gearbox))
    .map(need => Problem.unmet_prerequisite(Unmet { bulletin: next.number, requires: need.number }))
  created = clashes(forbidden, after_work(gearbox, next))
    .filter(each => not clashes(forbidden, gearbox).has(each))
    .map(combination => Problem.would_create_forbidden(Clash {
      bulletin: next.number,
      combination,
    }))

  unmet + created
}

// The gearbox after each bulletin that it can safely have done, starting with how it is now.
fn stages(history: [Bulletin], forbidden: [Combination], gearbox: Gearbox) -> List<Gearbox> {
  var reached: List<Gearbox> = [gearbox], now = copy gearbox
  for next in owed(history, gearbox) {
    if not obstacles(history, forbidden, now, next).is_empty() { break }
    now = after_work(now, next)
    reached.push(now)
  }

  reached
}

// All that's wrong at the point where the gearbox gets stuck. It may be told any one of these.
fn first_problems(
  history: [Bulletin],
  forbidden: [Combination],
  gearbox: Gearbox,
) -> List<Problem> {
  reached = stages(history, forbidden, gearbox)
  last = reached[reached.size - 1]
  match owed(history, gearbox).get(reached.size - 1) {
    some(next) => obstacles(history, forbidden, last, next)
    none => clashes(forbidden, last).map(each => Problem.left_with_forbidden(each))
  }
}

fn names_any(bulletin: Bulletin, parts: [Part]) -> Bool {
  parts.any(part => bulletin.removes.has(part) or bulletin.fits.has(part))
}

fn has_to_wait(
  history: [Bulletin],
  forbidden: [Combination],
  later: Bulletin,
  earlier: Bulletin,
) -> Bool {
  later.requires.any(number => current(history, number) == earlier)
    or names_any(later, earlier.removes + earlier.fits)
    or forbidden.any(each => names_any(later, each.parts) and names_any(earlier, each.parts))
}

// `due` is what a gearbox owes.
fn first_wait(history: [Bulletin], forbidden: [Combination], due: [Bulletin], at: Int) -> Number? {
  due[..at].first_where(earlier => has_to_wait(history, forbidden, due[at], earlier))?.number
}

fn do_by(history: [Bulletin], forbidden: [Combination], due: [Bulletin], at: Int) -> Date? {
  var dates: List<Date?> = [due[at].comply_by]
  for later in at + 1..due.size {
    if has_to_wait(history, forbidden, due[later], due[at]) {
      dates.push(do_by(history, forbidden, due, later))
    }
  }

  dates.filter_map(date => date).min()
}

fn is_late(bulletin: Bulletin) -> Bool {
  bulletin.comply_by is some(deadline) and time.days_between(deadline, today) >= 1
}

// The earliest date first, then those with none. Ties stay as they were.
fn earliest_first(jobs: [Job], date_of: fn(Job) -> Date?) -> List<Job> {
  dates = Set.of(jobs.filter_map(job => date_of(job))).keys().sorted()
  dates.flat_map(date => jobs.filter(job => date_of(job) == date))
    + jobs.filter(job => date_of(job) is none)
}

fn is_safe_from_the_top(
  history: [Bulletin],
  forbidden: [Combination],
  gearbox: Gearbox,
  jobs: [Job],
) -> Bool {
  var now = copy gearbox
  for job in jobs {
    next = current(history, job.number)
    if not obstacles(history, forbidden, now, next).is_empty() { return false }
    now = after_work(now, next)
  }

  true
}

fn refusal_of(
  history: [Bulletin],
  forbidden: [Combination],
  due: [Bulletin],
  ready_count: Int,
  chosen: Bulletin,
) -> work.Refusal? {
  at = due.find(chosen) else return :not_due
  if at >= ready_count { return :held }
  if first_wait(history, forbidden, due, at) is none { none } else { :out_of_order }
}

fn is_released(bulletin: Bulletin, serial: Int) -> Bool {
  bulletin.releases.any(release => includes(release.serials, serial))
}

fn was_covered_before(history: [Bulletin], bulletin: Bulletin, serial: Int) -> Bool {
  for at, older in history {
    if not bulletin.replaces.has(older.number) { continue }
    if includes(older.serials, serial) or was_covered_before(history[..at], older, serial) {
      return true
    }
  }

  false
}

fn is_credited(bulletin: Bulletin, gearbox: Gearbox) -> Bool {
  includes(bulletin.serials, gearbox.serial)
    and is_settled(bulletin, gearbox)
    and not gearbox.done.has(bulletin.number)
}

fn is_covered_later(history: [Bulletin], bulletin: Bulletin, serial: Int) -> Bool {
  newer = history.first_where(each => each.replaces.has(bulletin.number)) else return false
  includes(newer.serials, serial) or is_covered_later(history, newer, serial)
}

fn earlier_revisions(history: [Bulletin], bulletin: Bulletin) -> List<Bulletin> {
  var found = List<Bulletin>()
  for at, older in history {
    if bulletin.replaces.has(older.number) {
      found.extend([older] + earlier_revisions(history[..at], older))
    }
  }

  found
}

fn is_same_work(history: [Bulletin], one: Bulletin, other: Bulletin) -> Bool {
  one == other
    or earlier_revisions(history, one).has(other)
    or earlier_revisions(history, other).has(one)
}

fn is_left_out(history: [Bulletin], draft: Bulletin, bulletin: Bulletin) -> Bool {
  is_merged = ([draft] + earlier_revisions(history, draft)).any(each => {
    each.replaces.has(bulletin.number) and Set.of(each.replaces).size > 1
  })

  is_merged and draft.credits.any(credit => {
    applies = all_serials.any(serial => {
      includes(bulletin.serials, serial)
        and (credit.serials is none or includes(credit.serials else [], serial))
    })

    named = history.filter(each => credit.work.has(each.number))
    applies and not named.any(each => is_same_work(history, each, bulletin))
  })
}

// All that's wrong with a draft, whatever is in the fleet. It may be told any one of these.
fn flaws_of(history: [Bulletin], draft: Bulletin) -> List<Flaw> {
  var found = List<Flaw>()
  known = history.map(each => each.number)
  work = draft.credits.flat_map(credit => credit.work)
  if known.has(draft.number) { found.push(:number_taken) }
  for bulletin in draft.requires + draft.replaces + work {
    if not known.has(bulletin) {
      found.push(:unknown_bulletin(Named { bulletin }))
      continue
    }

    latest = current(history, bulletin).number
    if draft.replaces.has(bulletin) and latest != bulletin {
      found.push(:already_replaced(Named { bulletin }))
    }

    if work.has(bulletin) and not draft.replaces.has(latest) {
      found.push(:credits_unrelated_work(Named { bulletin }))
    }
  }

  for serial in 0..fleet_size {
    if includes(draft.serials, serial) and is_released(draft, serial) {
      found.push(:releases_what_it_covers)
    }
  }

  for earlier in history.filter(each => draft.replaces.has(each.number)) {
    for first in 0..fleet_size {
      for last in first..fleet_size {
        is_kept = includes(draft.serials, last) or is_released(draft, last)
        if is_kept or not includes(earlier.serials, last) { break }
        found.push(:drops_serials(Dropped {
          bulletin: earlier.number,
          serials: Range { first, last },
        }))
      }
    }
  }

  if found.is_empty() and not draft.serials.is_empty() and draft.comply_by is none {
    dated = history.filter(each => each.comply_by is not none).map(each => each.number)
    if draft.replaces.first_where(number => dated.has(number)) is some(bulletin) {
      found.push(:drops_deadline(Named { bulletin }))
    }
  }

  if found.is_empty()
      and history.first_where(each => is_left_out(history, draft, each)) is some(left_out) {
    found.push(:partial_credit(Named { bulletin: left_out.number }))
  }

  if found.is_empty() and not draft.serials.is_empty() and (draft.removes + draft.fits).is_empty() {
    with_parts =
      history.filter(each => not (each.removes + each.fits).is_empty()).map(each => each.number)
    if draft.replaces.first_where(number => with_parts.has(number)) is some(bulletin) {
      found.push(:drops_parts(Named { bulletin }))
    }
  }

  found
}

fn first_reversal(history: [Bulletin], drafts: [Bulletin]) -> Reversal? {
  proposed = history + drafts
  (before, after) = (in_order(history), in_order(proposed))
  var swapped = List<(Bulletin, Bulletin)>()
  for at, second in before {
    for first in before[..at] {
      swapped.push((current(proposed, second.number), current(proposed, first.number)))
    }
  }

  for at, ahead in after {
    for behind in after[at + 1..] {
      if swapped.has((ahead, behind))
          and all_serials.any(
            each => includes(ahead.serials, each) and includes(behind.serials, each)
          )
          and names_any(ahead, behind.removes + behind.fits)
          and not behind.requires.any(number => current(proposed, number) == ahead) {
        return Reversal { bulletin: ahead.number, ahead_of: behind.number }
      }
    }
  }

  none
}

// The draft's parts that nothing in the records mentions.
fn unknown_parts(
  history: [Bulletin],
  forbidden: [Combination],
  fleet: [Gearbox],
  draft: Bulletin,
) -> List<Part> {
  known = fleet.flat_map(each => each.parts.keys())
    + forbidden.flat_map(each => each.parts)
    + history.flat_map(each => each.removes + each.fits)
  Set.of(draft.removes + draft.fits).keys().filter(part => not known.has(part)).sorted()
}

fn nothing_to_remove(
  verdict: Verdict,
  proposed: [Bulletin],
  forbidden: [Combination],
  fleet: [Gearbox],
  draft: Bulletin,
) -> List<Int> {
  if draft.removes.is_empty() or verdict is not :passed | :units_at_risk(_) { return [] }
  fleet
    .filter_map(gearbox => {
      (at, reached) =
        (try owed(proposed, gearbox).find(draft), stages(proposed, forbidden, gearbox))
      is_ready = at < reached.size - 1
      if is_ready and not reached[at].parts.has_any(Set.of(draft.removes)) {
        Int(gearbox.serial)
      } else {
        none
      }
    })
    .sorted()
}

// Random inputs

fn some_of<T: Copy>(edit rng: Rng, items: [T], most: Size) -> List<T> {
  rng.sample(items, min(rng.below(most + 1), items.size))
}

fn any_range(edit rng: Rng) -> Range {
  first = rng.below(fleet_size)
  Range { first, last: first + rng.below(fleet_size - first) }
}

// They may overlap, and are in no order.
fn any_ranges(edit rng: Rng) -> Ranges {
  if rng.chance(0.4) { return [Range { first: 0, last: fleet_size - 1 }] }
  List.filled_by(1 + rng.below(3), _ => any_range(edit rng))
}

fn any_credit(edit rng: Rng, history: [Bulletin], draft: Bulletin) -> Credit {
  own = history.filter(each => draft.replaces.has(current(history, each.number).number))
  pool = if own.is_empty() or rng.chance(0.1) { history } else { own }
  Credit {
    work: rng.sample(pool, min(1 + rng.below(2), pool.size)).map(each => each.number),
    serials: if rng.chance(0.5) { any_ranges(edit rng) } else { none },
  }
}

// Most of these release just what the draft doesn't cover, and the rest are off by one serial.
fn any_releases(edit rng: Rng, draft: Bulletin) -> List<Release> {
  var releases = ["Built right", "Out of service"].map(reason => {
    Release { serials: [], reason: "{reason}, says {draft.number}" }
  })

  for serial in 0..fleet_size {
    if includes(draft.serials, serial) == rng.chance(0.04) {
      releases[rng.below(2)].serials.push(Range { first: serial, last: serial })
    }
  }

  releases.filter(release => not release.serials.is_empty())
}

// Most are within a few days of today, so that they often tie.
fn any_deadline(edit rng: Rng) -> Date? {
  today.plus_days(if rng.chance(0.8) { rng.below(5) - 2 } else { rng.below(2_000) - 1_000 })
}

fn any_draft(edit rng: Rng, history: [Bulletin]) -> Bulletin {
  numbers = history.map(each => each.number)
  replaceable = if rng.chance(0.85) { in_force(history).map(each => each.number) } else { numbers }
  var draft = Bulletin {
    number: if rng.chance(0.02) { "B0" } else { "B{history.size}" },
    title: "Change {history.size}",
    serials: any_ranges(edit rng),
    requires: if rng.chance(0.02) { ["NONE"] } else { some_of(edit rng, numbers, rng.below(3)) },
    removes: some_of(edit rng, all_parts, 2),
    fits: some_of(edit rng, all_parts, 2),
    replaces: if rng.chance(0.7) { some_of(edit rng, replaceable, 2) } else { [] },
  }

  if rng.chance(if draft.replaces.is_empty() { 0.4 } else { 0.8 }) {
    draft.comply_by = any_deadline(edit rng)
  }

  if draft.replaces.is_empty() { return draft }

  if rng.chance(0.05) { draft.serials = [] }
  draft.credits = List.filled_by(rng.below(4), _ => any_credit(edit rng, history, draft))
  if rng.chance(0.85) { draft.releases = any_releases(edit rng, draft) }
  draft
}

// Each may name the ones before it, unless that one is flawed.
fn any_drafts(edit rng: Rng, history: [Bulletin]) -> List<Bulletin> {
  var drafts = List<Bulletin>(), flawless = copy history
  for _ in 0..if rng.chance(0.5) { 1 } else { 2 + rng.below(2) } {
    draft = any_draft(edit rng, flawless)
    if flaws_of(flawless, draft).is_empty() { flawless.push(draft) }
    drafts.push(draft)
  }

  drafts
}

fn any_combination(edit rng: Rng) -> Combination {
  Combination { parts: rng.sample(all_parts, 2 + rng.below(2)), reason: "They fret" }
}

// A record as an engineer might enter it, with work that was done in any order.
fn any_gearbox(edit rng: Rng, serial: Int, history: [Bulletin]) -> Gearbox {
  Gearbox {
    serial,
    parts: Set.of(some_of(edit rng, all_parts, 2)),
    done: Set.of(some_of(edit rng, history, 3).map(each => each.number)),
  }
}

// The comparison

fn check_verdict(
  verdict: Verdict,
  history: [Bulletin],
  drafts: [Bulletin],
  forbidden: [Combination],
  fleet: [Gearbox],
) {
  for at, draft in drafts {
    possible = flaws_of(history + drafts[..at], draft)
    if not possible.is_empty() {
      expect verdict is :flawed_draft(found)
        and found.draft == draft.number
        and possible.has(found.flaw)
      return
    }
  }

  proposed = history + drafts
  if in_force(proposed).any(each => depends_on_itself(proposed, each, [])) {
    expect verdict is :circular_prerequisites
    return
  }

  if first_reversal(history, drafts) is some(reversal) {
    expect verdict == :reverses_order(reversal)
    return
  }

  at_risk = fleet.filter(each => not first_problems(proposed, forbidden, each).is_empty())
  found = if verdict is :units_at_risk(risk) { risk.units } else { [] }
  expect (verdict is :passed) == at_risk.is_empty()
  expect found.map(each => (each.serial, each.operator))
    == at_risk.map(each => (Int(each.serial), operator_of(each)))
  for at, gearbox in at_risk {
    expect first_problems(proposed, forbidden, gearbox).has(found[at].problem)
  }
}

fn check_effect(effect: Effect, history: [Bulletin], draft: Bulletin, fleet: [Gearbox]) {
  for gearbox in fleet {
    is_covered = includes(draft.serials, gearbox.serial)
    expect effect.due_on.has(gearbox.serial) == (is_covered and not is_settled(draft, gearbox))
    expect effect.credited.has(gearbox.serial) == is_credited(draft, gearbox)

    // A draft that releases a serial that it covers is refused, so that has no right answer.
    if not (is_covered and is_released(draft, gearbox.serial)) {
      expect effect.released.has(gearbox.serial)
        == (is_released(draft, gearbox.serial)
          and was_covered_before(history, draft, gearbox.serial))
    }
  }
}

fn check_plan(plan: Plan, history: [Bulletin], forbidden: [Combination], gearbox: Gearbox) {
  (jobs, due) = (plan.ready + plan.held, owed(history, gearbox))
  expect jobs == List.filled_by(due.size, at => Job {
    number: due[at].number,
    title: due[at].title,
    comply_by: due[at].comply_by,
    overdue: is_late(due[at]),
    waits_for: first_wait(history, forbidden, due, at),
    do_by: do_by(history, forbidden, due, at),
  })

  expect plan.ready.size == stages(history, forbidden, gearbox).size - 1
  expect plan.forbidden_now == clashes(forbidden, gearbox)

  possible = first_problems(history, forbidden, gearbox)
  expect if plan.problem is some(problem) { possible.has(problem) } else { possible.is_empty() }

  expect plan.credited.map(each => each.number).sorted()
    == in_force(history)
      .filter(each => is_credited(each, gearbox))
      .map(each => each.number)
      .sorted()

  expect plan.released == history.flat_map(each => {
    each.releases
      .filter(release => includes(release.serials, gearbox.serial))
      .filter(_ => was_covered_before(history, each, gearbox.serial))
      .filter(_ => not is_covered_later(history, each, gearbox.serial))
      .map(release => Notice { by: each.number, replaces: each.replaces, reason: release.reason })
  })

  // A gearbox that a bulletin once covered is still covered, or is told why it isn't.
  for earlier in history {
    latest = current(history, earlier.number)
    if includes(earlier.serials, gearbox.serial) and not includes(latest.serials, gearbox.serial) {
      expect plan.released.any(notice => current(history, notice.by) == latest)
    }
  }
}

// `urgent` is `plan` by deadline.
fn check_urgent_plan(
  urgent: Plan,
  plan: Plan,
  history: [Bulletin],
  forbidden: [Combination],
  gearbox: Gearbox,
) {
  expect urgent == Plan { ..plan, ready: earliest_first(plan.ready, job => job.do_by) }

  // It does no harm, whatever the rule about its order says.
  expect is_safe_from_the_top(history, forbidden, gearbox, urgent.ready)
}

// Each job is accepted in its turn, and the gearbox ends as it would by the plan's own order.
fn check_from_the_top(
  listed: [Job],
  planner: Planner,
  history: [Bulletin],
  forbidden: [Combination],
  gearbox: Gearbox,
) {
  var now = copy gearbox, refused = List<Number>()
  for job in listed {
    work.carry_out(planner, edit now, job.number) catch _ { refused.push(job.number) }
  }

  expect refused == []
  expect stages(history, forbidden, gearbox).last() == now
}

// The operator can really follow the plan, and along the way just the right work is accepted.
fn check_work(planner: Planner, history: [Bulletin], forbidden: [Combination], gearbox: Gearbox) {
  (due, reached) = (owed(history, gearbox), stages(history, forbidden, gearbox))
  (ready, last) = (due[..reached.size - 1], reached[reached.size - 1])
  for at, stage in reached {
    for chosen in history {
      var now = copy stage
      expected = refusal_of(history, forbidden, due[at..], ready.size - at, chosen)
      work.carry_out(planner, edit now, chosen.number) catch refusal {
        expect expected == refusal and now == stage
        continue
      }

      expect expected is none and now == after_work(stage, chosen)

      // It does no harm, whatever the rule about waiting says.
      expect obstacles(history, forbidden, stage, chosen) == []
      rest = stages(history, forbidden, now)
      expect owed(history, now)[..rest.size - 1] == ready[at..].filter(each => each != chosen)
      expect rest.last() == last
    }
  }
}

// What a history came across, to show that the inputs aren't too tame.
data Seen {
  verdicts: List<Verdict> = [],
  plans: List<Plan> = [],
  passed_together: Int = 0,
  with_nothing_to_remove: Int = 0,
}

// Earlier releases published such drafts, and later trials and plans have to work on top of them.
fn could_be_in_old_data(verdict: Verdict, history: [Bulletin], drafts: [Bulletin]) -> Bool {
  if verdict is :reverses_order(_) { return true }
  verdict is :flawed_draft(found)
    and found.flaw is :partial_credit(_) | :drops_parts(_)
    and drafts.size == 1
    and not depends_on_itself(history + drafts, drafts[0], [])
}

fn run_history(seed: u64, edit seen: Seen) {
  var rng = random.new(seed), history = List<Bulletin>(), forbidden = List<Combination>()
  var fleet = List.filled_by(fleet_size, serial => any_gearbox(edit rng, serial, []))
  for _ in 0..25 {
    if rng.chance(0.2) {
      forbidden = some_of(edit rng, forbidden, 2) + [any_combination(edit rng)]
    }

    (drafts, units) = (any_drafts(edit rng, history), table_of(fleet))
    judgement =
      trial.judge(history + drafts, history.size, forbidden, units, :with_nothing_to_remove)
    verdict = judgement.verdict
    check_verdict(verdict, history, drafts, forbidden, fleet)
    effects = trial.effects_of(history + drafts, history.size, units)
    for at, draft in drafts {
      check_effect(effects[at], history + drafts[..at], draft, fleet)
      expected = nothing_to_remove(verdict, history + drafts, forbidden, fleet, draft)
      expect judgement.nothing_to_remove[at] == expected
      if not expected.is_empty() { seen.with_nothing_to_remove += 1 }
    }

    if verdict is :passed {
      history.extend(drafts)
      if drafts.size > 1 { seen.passed_together += 1 }
    } else if could_be_in_old_data(verdict, history, drafts) and rng.chance(0.5) {
      history.extend(drafts)
    }

    seen.verdicts.push(verdict)

    planner = Planner(history, forbidden)
    for edit gearbox in fleet {
      plan = planner.plan_for(gearbox, today)
      check_plan(plan, history, forbidden, gearbox)
      urgent = urgency.plan_for(planner, gearbox, :deadline, today)
      check_urgent_plan(urgent, plan, history, forbidden, gearbox)
      check_work(planner, history, forbidden, gearbox)
      for each in [plan, urgent] {
        check_from_the_top(each.ready, planner, history, forbidden, gearbox)
      }

      seen.plans.push(plan)
      if rng.chance(0.4) {
        gearbox = rng.choice(stages(history, forbidden, gearbox)) else panic("no stage")
      } else if rng.chance(0.1) {
        gearbox = any_gearbox(edit rng, gearbox.serial, history)
      }
    }
  }
}

test "verdicts, plans and work agree with the model" (seed: u64) {
  set_time_limit(2m)
  var seen = Seen {}
  run_history(seed, edit seen)
}

test "the random histories reach every kind of verdict and plan" {
  var seen = Seen {}
  for seed in 0..30 { run_history(u64(seed), edit seen) }
  expect seen.verdicts.count(each => each is :passed) > 150 and seen.passed_together > 30
  expect seen.with_nothing_to_remove > 100
  expect seen.plans.count(plan => not plan.credited.is_empty()) > 100
  expect seen.plans.count(plan => plan.released.size > 1) > 30
  expect seen.plans.count(plan => not plan.held.is_empty()) > 30
  expect seen.plans.count(plan => plan.ready.count(job => job.waits_for is none) > 1) > 100
  jobs = seen.plans.flat_map(plan => plan.ready + plan.held)
  expect jobs.count(job => job.do_by != job.comply_by) > 100
    and jobs.count(job => job.overdue) > 100
  for kind in [
    "number_taken",
    "unknown_bulletin",
    "already_replaced",
    "credits_unrelated_work",
    "releases_what_it_covers",
    "drops_serials",
    "drops_deadline",
    "partial_credit",
    "drops_parts",
    "circular_prerequisites",
    "reverses_order",
    "unmet_prerequisite",
    "would_create_forbidden",
    "left_with_forbidden",
  ] {
    expect json.encode(seen.verdicts).contains(kind)
  }
}

// A history's plans are mostly short, and seldom have an order that creates a combination.
test "long plans by deadline agree with the model" {
  var rng = random.new(1), reordered = 0, brought_up = 0
  for _ in 0..1_000 {
    var history = List<Bulletin>()
    for n in 0..6 {
      history.push(Bulletin {
        ..samples.sample("B{n}"),
        requires: if rng.chance(0.2) {
          some_of(edit rng, history, 1).map(each => each.number)
        } else {
          []
        },
        removes: some_of(edit rng, all_parts, 3),
        fits: some_of(edit rng, all_parts, 2),
        comply_by: if rng.chance(0.7) { any_deadline(edit rng) } else { none },
      })
    }

    forbidden = List.filled_by(rng.below(4), _ => any_combination(edit rng))
    (planner, gearbox) = (Planner(history, forbidden), any_gearbox(edit rng, 1, history))
    (plan, urgent) =
      (planner.plan_for(gearbox, today), urgency.plan_for(planner, gearbox, :deadline, today))
    check_plan(plan, history, forbidden, gearbox)
    check_urgent_plan(urgent, plan, history, forbidden, gearbox)
    check_from_the_top(urgent.ready, planner, history, forbidden, gearbox)

    if urgent.ready != plan.ready { reordered += 1 }
    if urgent.ready != earliest_first(plan.ready, job => job.comply_by) { brought_up += 1 }
  }

  expect reordered > 100 and brought_up > 100
}

// Seven bulletins, none of which is a revision. Some change no part.
fn any_long_history(edit rng: Rng) -> List<Bulletin> {
  var history = List<Bulletin>()
  for n in 0..7 {
    most_parts = if rng.chance(0.7) { 2 } else { 0 }
    history.push(Bulletin {
      number: "B{n}",
      title: "Change {n}",
      serials: any_ranges(edit rng),
      requires: if rng.chance(0.3) {
        some_of(edit rng, history, 1).map(each => each.number)
      } else {
        []
      },
      removes: some_of(edit rng, all_parts, most_parts),
      fits: some_of(edit rng, all_parts, most_parts),
    })
  }

  history
}

// A history seldom has several reversals to choose from.
test "revisions and merges of long histories are judged as the model says" {
  var rng = random.new(1), refused = 0, passed = 0
  for _ in 0..1_000 {
    history = any_long_history(edit rng)
    var drafts = List<Bulletin>()
    for n in 0..1 + rng.below(3) {
      drafts.push(
        samples.revision(
          "R{n}",
          rng.sample(in_force(history + drafts), 1 + rng.below(2)),
          requires: some_of(edit rng, history, 1).map(each => each.number),
        )
      )
    }

    verdict = trial.judge(history + drafts, history.size, [], table_of([])).verdict
    check_verdict(verdict, history, drafts, [], [])
    if verdict is :reverses_order(_) { refused += 1 }
    if verdict is :passed { passed += 1 }
  }

  expect refused > 100 and passed > 100
}

// This is about the harm, whatever the rule about reversals says.
test "a revision that only waits for an inspection leaves each gearbox the same parts" (seed: u64) {
  var rng = random.new(seed)
  inspection = samples.sample("INSPECTION")
  history =
    any_long_history(edit rng) + [Bulletin { ..inspection, serials: samples.serials(0, 100) }]
  for revised in history {
    draft = samples.revision("R", [revised], requires: revised.requires + [inspection.number])
    if trial.judge(history + [draft], history.size, [], table_of([])).verdict is not :passed {
      continue
    }

    for serial in all_serials {
      gearbox = any_gearbox(edit rng, serial, [])
      expect final_parts(history + [draft], gearbox) == final_parts(history, gearbox)
    }
  }
}

// The seven originals come first, and then revisions and merges of them, several deep.
fn any_merged_history(edit rng: Rng) -> List<Bulletin> {
  var history = any_long_history(edit rng)
  for n in 0..1 + rng.below(6) {
    // The last bulletin is often revised again, or named twice.
    standing = in_force(history)
    var replaced = rng.sample(standing, min(1 + rng.below(2), standing.size))
    if rng.chance(0.5) { replaced.push(history[history.size - 1]) }
    history.push(Bulletin {
      ..samples.revision("R{n}", Set.of(replaced).keys()),
      replaces: replaced.map(each => each.number),
    })
  }

  history
}

test "credits after many merges are judged as the model says, and let no gearbox off any work" {
  var rng = random.new(1), refused = 0, let_off = 0
  for _ in 0..2_000 {
    var history = any_merged_history(edit rng)
    var draft = history.pop() else panic("it has a revision")
    own = earlier_revisions(history, draft)
    draft.credits = List.filled_by(1 + rng.below(2), _ => Credit {
      work: rng.sample(own, 1 + rng.below(own.size)).map(each => each.number),
      serials: if rng.chance(0.5) { any_ranges(edit rng) } else { none },
    })

    flaw = flaws.find_flaw(history, draft)
    if flaw is none {
      // This is about the harm: whoever is credited has had each original that covered them, or a
      // revision of it.
      for credit in draft.credits {
        for serial in all_serials {
          gearbox = samples.gearbox(serial, done: credit.work)
          if not is_credited(draft, gearbox) { continue }
          let_off += 1
          done = own.filter(each => gearbox.done.has(each.number))
          skipped = own.filter(each => {
            each.replaces.is_empty()
              and includes(each.serials, serial)
              and not done.any(work => is_same_work(history, work, each))
          })

          expect skipped.map(each => each.number) == []
        }
      }
    } else {
      refused += 1
    }

    expect flaw == flaws_of(history, draft).first()
  }

  expect refused > 300 and let_off > 300
}

// The same, through the routes

data TriedDraft is Json { effect: Effect, unknown_parts: List<Part>, nothing_to_remove: List<Int> }
data Report is Json { verdict: Verdict, drafts: List<TriedDraft> }
data UnitReply is Json { serial: Int, parts: List<Part>, done: List<Number>, plan: Plan }

// Tries the drafts, and then asks to publish them. Returns whether they were published.
fn propose(
  chief: TestClient,
  history: [Bulletin],
  drafts: [Bulletin],
  forbidden: [Combination],
  fleet: [Gearbox],
) -> Bool {
  ids = drafts.map(draft => add_draft(chief, draft))
  report = json.decode<Report>(chief.get("/trial?draft={ids.join("&draft=")}").body)
  check_verdict(report.verdict, history, drafts, forbidden, fleet)
  for at, draft in drafts {
    check_effect(report.drafts[at].effect, history + drafts[..at], draft, fleet)
    expect report.drafts[at].unknown_parts == unknown_parts(history, forbidden, fleet, draft)
    expect report.drafts[at].nothing_to_remove
      == nothing_to_remove(report.verdict, history + drafts, forbidden, fleet, draft)
  }

  reply = chief.post("/publications", proposal_of(ids))
  if report.verdict is :passed {
    expect reply.json_at("published") == json.encode(drafts.map(draft => draft.number))
  } else {
    expect reply.status() == 409 and reply.json_at("verdict") == json.encode(report.verdict)
  }

  report.verdict is :passed
}

fn check_unit(body: Str, history: [Bulletin], forbidden: [Combination], gearbox: Gearbox) {
  unit = json.decode<UnitReply>(body)
  expect unit.serial == gearbox.serial
  expect Set.of(unit.parts) == gearbox.parts and Set.of(unit.done) == gearbox.done
  check_plan(unit.plan, history, forbidden, gearbox)
}

// Follows `next` to the end. `visible` is the units that the client may see.
fn check_compliance(
  client: TestClient,
  limit: Int,
  history: [Bulletin],
  forbidden: [Combination],
  visible: [Gearbox],
  bulletin: Bulletin,
) {
  path = "/bulletins/{bulletin.number}/compliance?limit={limit}"
  if current(history, bulletin.number) != bulletin {
    expect client.get(path).text_at("error") == "replaced"
    return
  }

  expected = visible.filter_map(gearbox => {
    due = owed(history, gearbox)
    at = try due.find(bulletin)
    Outstanding {
      serial: gearbox.serial,
      operator: operator_of(gearbox),
      held: at >= stages(history, forbidden, gearbox).size - 1,
      waits_for: first_wait(history, forbidden, due, at),
    }
  })

  counts = Counts {
    done: visible.count(
      each => includes(bulletin.serials, each.serial) and each.done.has(bulletin.number)
    ),
    credited: visible.count(each => is_credited(bulletin, each)),
    outstanding: expected.size,
    overdue: if is_late(bulletin) { expected.size } else { 0 },
  }

  var from = ""
  for start in 0..max(expected.size, 1) by limit {
    page = json.decode<compliance.Report>(client.get("{path}&from={from}").body)
    expect page.counts == counts and page.items == expected[start..].first_items(limit)
    expect (page.next is none) == (start + limit >= expected.size)
    from = page.next else break
  }
}

// Asks to record some bulletin's work, which is most often one that's due.
fn try_work(
  edit rng: Rng,
  owner: TestClient,
  history: [Bulletin],
  forbidden: [Combination],
  edit gearbox: Gearbox,
) {
  (due, ready_count) = (owed(history, gearbox), stages(history, forbidden, gearbox).size - 1)
  chosen = (if rng.chance(0.7) { rng.choice(due) } else { rng.choice(history) }) else return
  reply = record_work(owner, gearbox.serial, chosen.number)
  if refusal_of(history, forbidden, due, ready_count, chosen) is some(refusal) {
    expect reply.status() == 409 and reply.text_at("error") == refusal.name
  } else {
    gearbox = after_work(gearbox, chosen)
    check_unit(reply.body, history, forbidden, gearbox)
  }
}

test "the server agrees with the model" (seed: u64) with scenarios {
  set_time_limit(2m)
  with_server(() => {
    (chief, owners) = (hire("cho", :chief_engineer), [add_operator("north"), add_operator("south")])
    var rng = random.new(seed), history = List<Bulletin>(), forbidden = List<Combination>()
    var fleet = List.filled_by(fleet_size, serial => any_gearbox(edit rng, serial, []))
    for each in fleet {
      add_unit(chief, each.serial, operator_of(each), each.parts.map(part => "{part}"))
    }

    for _ in 0..8 {
      drafts = any_drafts(edit rng, history)
      if propose(chief, history, drafts, forbidden, fleet) { history.extend(drafts) }
      if rng.chance(0.2) {
        combination = any_combination(edit rng)
        expect chief.post("/forbidden", json.encode(combination)).status() == 201
        forbidden.push(combination)
      }

      for edit gearbox in fleet {
        if rng.chance(0.5) {
          try_work(edit rng, owners[gearbox.serial % 2], history, forbidden, edit gearbox)
        }
      }

      if rng.chance(0.1) {
        kill()
        start([])
      }

      pages = owners.map(owner => owner.get("/units"))
      urgent_pages = owners.map(owner => owner.get("/units?order=deadline"))
      expect pages.sum(page => page.int_at("items.size")) == fleet_size
      for gearbox in fleet {
        (side, item) = (gearbox.serial % 2, "items.{gearbox.serial / 2}")
        check_unit(pages[side].json_at(item), history, forbidden, gearbox)
        plan = json.decode<Plan>(pages[side].json_at("{item}.plan"))
        urgent = json.decode<Plan>(urgent_pages[side].json_at("{item}.plan"))
        check_urgent_plan(urgent, plan, history, forbidden, gearbox)
      }

      for bulletin in some_of(edit rng, history, 2) {
        (limit, side) = (1 + rng.below(3), rng.below(2))
        own = fleet.filter(each => each.serial % 2 == side)
        check_compliance(chief, limit, history, forbidden, fleet, bulletin)
        check_compliance(owners[side], limit, history, forbidden, own, bulletin)
      }
    }
  })
}

// With this many parts, the records know only some of them, and often from just one place.
fn any_of_many_parts(edit rng: Rng, count: Size) -> List<Part> {
  List.filled_by(
    count,
    _ => "P{rng.choice(["", "-", ".", "_", "X"]) else panic("no choice")}{rng.below(12)}",
  )
}

test "a trial lists just the parts that the records don't know" (seed: u64) with scenarios {
  set_time_limit(2m)
  with_server(() => {
    chief = hire("cho", :chief_engineer)
    for name in ["north", "south"] { _ = add_operator(name) }
    var rng = random.new(seed), history = List<Bulletin>()
    var forbidden = List<Combination>(), fleet = List<Gearbox>()
    for serial in 0..fleet_size {
      gearbox = Gearbox { serial, parts: Set.of(any_of_many_parts(edit rng, 3)), done: Set() }
      add_unit(chief, serial, operator_of(gearbox), gearbox.parts.map(part => "{part}"))
      if rng.chance(0.3) { _ = chief.delete("/units/{serial}") } else { fleet.push(gearbox) }

      combination = Combination { parts: any_of_many_parts(edit rng, 3), reason: "They fret" }
      id = chief.post("/forbidden", json.encode(combination)).text_at("id")
      if rng.chance(0.3) {
        _ = chief.delete("/forbidden/{id}")
      } else {
        forbidden.push(combination)
      }

      var drafts = any_drafts(edit rng, history)
      for edit draft in drafts {
        draft.removes = any_of_many_parts(edit rng, rng.below(8))
        draft.fits = any_of_many_parts(edit rng, rng.below(8))
      }

      if propose(chief, history, drafts, forbidden, fleet) { history.extend(drafts) }
    }
  })
}

// The same, while units change during the trial

data UnitWrite { method: Text, path: Text, body: Text = "", status: Int }
data Refusal is Json { verdict: Verdict }

// Returns a request that records, corrects, removes or works on one unit, and changes `record` to
// match. A record is none while there's no unit with that serial.
fn any_write(
  edit rng: Rng,
  chief: TestClient,
  history: [Bulletin],
  forbidden: [Combination],
  serial: Int,
  edit record: Gearbox?,
) -> UnitWrite {
  (path, was) = ("/units/{serial}", record.take())
  if was is some(gearbox) {
    if rng.chance(0.3) { return UnitWrite { method: "DELETE", path, status: 204 } }
    if rng.chance(0.6) and stages(history, forbidden, gearbox).get(1) is some(worked) {
      record = worked
      body = json.object().put("bulletin", owed(history, gearbox)[0].number).finish()
      return UnitWrite { method: "POST", path: "{path}/work", body, status: 200 }
    }
  }

  now = any_gearbox(edit rng, serial, history)
  record = now
  fields = json.object()
    .put("operator", operator_of(now))
    .put("parts", now.parts.keys())
    .put("done", now.done.keys())
  if was is none {
    return UnitWrite {
      method: "POST",
      path: "/units",
      body: fields.put("serial", serial).finish(),
      status: 201,
    }
  }

  body = fields.put("version", chief.get(path).text_at("version")).finish()
  UnitWrite { method: "PUT", path, body, status: 200 }
}

test "a publication is judged on the units as they stand when it's saved" (seed: u64)
    with scenarios {
  set_time_limit(2m)
  with_server(() => {
    chief = hire("cho", :chief_engineer)
    for name in ["north", "south"] { _ = add_operator(name) }
    var rng = random.new(seed), history = List<Bulletin>()
    var records = List<Gearbox?>.filled(fleet_size, none)
    forbidden = List.filled_by(2, _ => any_combination(edit rng))
    for each in forbidden {
      expect chief.post("/forbidden", json.encode(each)).status() == 201
    }

    for _ in 0..10 {
      drafts = any_drafts(edit rng, history)
      var writes = List<UnitWrite>()
      for serial in 0..fleet_size {
        if rng.chance(0.5) {
          writes.push(any_write(edit rng, chief, history, forbidden, serial, edit records[serial]))
        }
      }

      reply = publish_during(chief, drafts.map(draft => add_draft(chief, draft)), () => {
        statuses =
          tasks.map(writes, each => Int(chief.call(each.method, each.path, each.body).status()))
        expect statuses == writes.map(each => each.status)
      })

      verdict = if reply.status() == 201 {
        Verdict.passed
      } else {
        expect reply.status() == 409 and reply.text_at("error") == "refused"
        json.decode<Refusal>(reply.body).verdict
      }

      fleet = records.filter_map(record => record)
      check_verdict(verdict, history, drafts, forbidden, fleet)
      if reply.status() == 201 { history.extend(drafts) }

      expect chief.get("/bulletins").int_at("items.size") == history.size
      page = chief.get("/units")
      expect page.int_at("items.size") == fleet.size
      for at, gearbox in fleet {
        check_unit(page.json_at("items.{at}"), history, forbidden, gearbox)
      }
    }
  })
}
