// The route that says how far the fleet has got with one bulletin.
import error
import json { Json }
import time { Date }
import server/http { Request, SignedIn }
import server/verbs { Verbs }
import ./access { Viewer }
import ./bulletin { is_past_deadline, Number, still_needs }
import ./fleet as fleets { are_in_order, Fleet, is_on_page, UnitStanding }
import ./paging { PageSize, Wanted }
import ./plans { is_clear_through, names_first_wait, Planner }
import ./state { database, State }

pub fn add_routes(edit router: http.Router<Text>) {
  router.with(http.Options { memory: plans.max_memory }, group => {
    group.read("GET /bulletins/:number/compliance", show)
  })
}

pub data Report { counts: Counts, items: List<Outstanding>, next: Text? }
pub Report is Json { writes_null = true }

pub data Counts { done: Int, credited: Int, outstanding: Int, overdue: Int }

pub data Outstanding { serial: Int, operator: Text, held: Bool, waits_for: Number? }
pub Outstanding is Json { writes_null = true }

fn show(caller: SignedIn<Text>, request: Request, number: Number, wanted: Wanted) -> Report {
  today = time.date(Clock.now())
  database.read(request, state => report_for(state, caller, number, wanted, today))
}

pub fn report_for(
  state: State,
  caller: SignedIn<Text>,
  number: Number,
  wanted: Wanted,
  today: Date,
) -> Report {
  viewer = access.viewer_for(state, caller)
  if state.publication(number) is none { fail error.not_found() }
  planner = state.planner()
  at = planner.programme.steps.find_where(step => step.bulletin.number == number)
    else fail error.conflict("that bulletin has been replaced", code: "replaced")

  found = survey(state.fleet, viewer, planner, at, wanted.first_serial(), wanted.limit, today)
  Report { counts: found.counts, items: found.items, next: found.next.map(serial => "{serial}") }
}

// `next` is the serial that the next page starts from.
pub data Survey { counts: Counts, items: List<Outstanding>, next: Int? }

// Reports on the planner's step at `at`. Only the units on the page are tried.
pub fn survey(
  fleet: Fleet,
  viewer: Viewer,
  planner: Planner,
  at: Int,
  first: Int,
  limit: PageSize,
  today: Date,
) -> Survey {
  require 0 <= at < planner.programme.steps.size
  spec asked = planner.programme.steps[at].bulletin

  // A page has just the viewer's units in its range that still need the bulletin.
  claim every item in result.items {
    is_on_page(item.serial, first, result.next) and is_true_item(item, fleet, viewer, planner, at)
  }

  claim every serial: Int {
    if is_on_page(serial, first, result.next)
        and fleet.shown_to(viewer, serial) is some(unit)
        and still_needs(unit.gearbox, asked) {
      any item in result.items { item.serial == serial }
    }
  }

  claim every later in 0..result.items.size {
    every earlier in 0..later { result.items[earlier].serial < result.items[later].serial }
  }

  // Each page is full unless it's the last, and moves on.
  claim result.items.size <= limit
  claim if result.next is some(next) { next > first and result.items.size == limit }

  claim result.counts.done == fleet.standings(viewer, asked).count(each => each.standing is :done)
  claim result.counts.credited
    == fleet.standings(viewer, asked).count(each => each.standing is :credited)
  claim result.counts.outstanding
    == fleet.standings(viewer, asked).count(each => each.standing is :outstanding)
  claim result.counts.overdue
    == if is_past_deadline(asked, today) { result.counts.outstanding } else { 0 }

  bulletin = planner.programme.steps[at].bulletin
  standings = fleet.standings(viewer, bulletin)
  outstanding = standings.count(each => each.standing is :outstanding)
  counts = Counts {
    done: standings.count(each => each.standing is :done),
    credited: standings.count(each => each.standing is :credited),
    outstanding,
    overdue: if bulletin.is_overdue(today) { outstanding } else { 0 },
  }

  left = outstanding_from(standings, first)
  items = left.first_items(limit).map(serial => item_for(fleet, viewer, planner, at, serial))
  Survey { counts, items, next: left.get(limit) }
}

fn outstanding_from(standings: [UnitStanding], first: Int) -> List<Int> {
  proved require are_in_order(standings)
  claim every serial: Int {
    result.has(serial)
      == (serial >= first and standings.has(UnitStanding { serial, standing: :outstanding }))
  }

  claim every later in 0..result.size {
    every earlier in 0..later { result[earlier] < result[later] }
  }

  var serials = List<Int>()
  for each in standings {
    if each.standing is :outstanding and each.serial >= first { serials.push(each.serial) }
  }

  serials
}

spec fn is_true_item(
  item: Outstanding,
  fleet: Fleet,
  viewer: Viewer,
  planner: Planner,
  at: Int,
) -> Bool {
  programme = planner.programme
  fleet.shown_to(viewer, item.serial) is some(unit)
    and programme.steps.get(at) is some(step)
    and still_needs(unit.gearbox, step.bulletin)
    and item.operator == unit.operator
    and item.held == not is_clear_through(programme, at, unit.gearbox)
    and names_first_wait(item.waits_for, programme, unit.gearbox, at)
}

fn item_for(fleet: Fleet, viewer: Viewer, planner: Planner, at: Int, serial: Int) -> Outstanding {
  unit = fleet.find(viewer, serial) else panic("it was just listed")
  obstacles = planner.obstacles_to(at, unit.gearbox)
  Outstanding {
    serial,
    operator: unit.operator,
    held: obstacles.is_held,
    waits_for: obstacles.waits_for,
  }
}

pub proof fn surveys_agree(
  one: Fleet,
  other: Fleet,
  viewer: Viewer,
  planner: Planner,
  at: Int,
  first: Int,
  limit: PageSize,
  today: Date,
) {
  require 0 <= at < planner.programme.steps.size
  require every serial: Int {
    identical(one.shown_to(viewer, serial), other.shown_to(viewer, serial))
  }

  claim if survey(one, viewer, planner, at, first, limit, today) returns found {
    if survey(other, viewer, planner, at, first, limit, today) returns other_found {
      identical(found, other_found)
    }
  }

  fleets.standings_agree(one, other, viewer, planner.programme.steps[at].bulletin)
}
