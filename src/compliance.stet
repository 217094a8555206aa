// The route that says how far the fleet has got with one bulletin.
import error
import json { Json }
import time { Date }
import server/http { Request, SignedIn }
import server/verbs { Verbs }
import ./access { Viewer }
import ./bulletin { Number }
import ./fleet { Fleet }
import ./paging { PageSize, Wanted }
import ./plans { Planner }
import ./state { database, State }

pub fn add_routes(edit router: http.Router<Text>) {
  router.with(http.Options { memory: plans.max_memory }, group => {
    group.read("GET /bulletins/:number/compliance", show)
  })
}

pub data Report { counts: Counts, items: List<Outstanding>, next: Text? }
pub Report is Json { writes_null = true }

pub data Counts { done: Int, credited: Int, outstanding: Int, overdue: Int }

pub data Outstanding { serial: Int, operator: Text, held: Bool, waits_for: Number? }
pub Outstanding is Json { writes_null = true }

fn show(caller: SignedIn<Text>, request: Request, number: Number, wanted: Wanted) -> Report {
  today = time.date(Clock.now())
  database.read(request, state => report_for(state, caller, number, wanted, today))
}

pub fn report_for(
  state: State,
  caller: SignedIn<Text>,
  number: Number,
  wanted: Wanted,
  today: Date,
) -> Report {
  viewer = access.viewer_for(state, caller)
  if state.publication(number) is none { fail error.not_found() }
  planner = state.planner()
  at = planner.programme.steps.find_where(step => step.bulletin.number == number)
    else fail error.conflict("that bulletin has been replaced", code: "replaced")

  first = wanted.from.to_int() else 0  // As in every list, a bad cursor gets the first page.
  found = survey(state.fleet, viewer, planner, at, first, wanted.limit, today)
  Report { counts: found.counts, items: found.items, next: found.next.map(serial => "{serial}") }
}

// `next` is the serial that the next page starts from.
pub data Survey { counts: Counts, items: List<Outstanding>, next: Int? }

// Reports on the planner's step at `at`. Only the units on the page are tried.
pub fn survey(
  fleet: Fleet,
  viewer: Viewer,
  planner: Planner,
  at: Int,
  first: Int,
  limit: PageSize,
  today: Date,
) -> Survey {
  require 0 <= at < planner.programme.steps.size

  bulletin = planner.programme.steps[at].bulletin
  standings = fleet.standings(viewer, bulletin)
  outstanding = standings.count(each => each.standing is :outstanding)
  counts = Counts {
    done: standings.count(each => each.standing is :done),
    credited: standings.count(each => each.standing is :credited),
    outstanding,
    overdue: if bulletin.is_overdue(today) { outstanding } else { 0 },
  }

  left = standings.filter(each => each.standing is :outstanding and each.serial >= first)
  items = left.first_items(limit).map(each => item_for(fleet, viewer, planner, at, each.serial))
  Survey { counts, items, next: left.get(limit)?.serial }
}

fn item_for(fleet: Fleet, viewer: Viewer, planner: Planner, at: Int, serial: Int) -> Outstanding {
  unit = fleet.find(viewer, serial) else panic("it was just listed")
  obstacles = planner.obstacles_to(at, unit.gearbox)
  Outstanding {
    serial,
    operator: unit.operator,
    held: obstacles.is_held,
    waits_for: obstacles.waits_for,
  }
}
