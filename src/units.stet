// The routes for the records of gearboxes. A record says what's true of a gearbox, so it's accepted
// even if that's unsafe.
import error
import json { Json }
import time { Date }
import server/http { Created, Reply, Request, Response, SignedIn }
import server/verbs { Verbs }
import ./access { Chief, Engineer }
import ./bulletin { Gearbox, Number, Part }
import ./fleet { Unit }
import ./names { OperatorCode }
import ./paging { Page, Wanted }
import ./plans { Plan, Planner }
import ./serials { Serial }
import ./state { database, State }
import ./turns
import ./urgency { Order }
import ./work

pub fn add_routes(edit router: http.Router<Text>) {
  planning = http.Options { memory: plans.max_memory }
  router.with(planning, group => {
    group.read("GET /units", list)
    group.read("GET /units/:serial", show)
  })

  // These may wait for a publication, so their time limit is longer than its own. Having one also
  // keeps them out of the slots that reads need.
  router.with(http.Options { time_limit: 10m }, group => {
    group.write("POST /units", record)
    group.write("PUT /units/:serial", correct)
    group.write("DELETE /units/:serial", remove)
    group.with(planning, inner => inner.write("POST /units/:serial/work", record_work))
  })
}

pub data UnitJson is Json {
  serial: Serial,
  operator: Text,
  version: Text,
  parts: List<Part>,
  done: List<Number>,
  plan: Plan? = none,
}

fn unit_json(unit: Unit) -> UnitJson {
  UnitJson {
    serial: unit.gearbox.serial,
    operator: unit.operator,
    version: unit.version,
    parts: unit.gearbox.parts.keys().sorted(),
    done: unit.gearbox.done.keys(),
  }
}

fn with_plan(unit: Unit, planner: Planner, order: Order, today: Date) -> UnitJson {
  UnitJson { ..unit_json(unit), plan: urgency.plan_for(planner, unit.gearbox, order, today) }
}

data OrderWanted is http.Query { order: Order = :plan }

fn list(
  caller: SignedIn<Text>,
  request: Request,
  wanted: Wanted,
  query: OrderWanted,
) -> Page<UnitJson> {
  today = time.date(Clock.now())
  database.read(request, state => page_for(state, caller, wanted, query.order, today))
}

pub fn page_for(
  state: State,
  caller: SignedIn<Text>,
  wanted: Wanted,
  order: Order,
  today: Date,
) -> Page<UnitJson> {
  (viewer, planner) = (access.viewer_for(state, caller), state.planner())
  page = state.fleet.page(viewer, wanted.first_serial(), wanted.limit, planner)
  Page {
    items: page.units.map(unit => with_plan(unit, planner, order, today)),
    next: page.next.map(serial => "{serial}"),
  }
}

fn show(caller: SignedIn<Text>, request: Request, serial: Serial, query: OrderWanted) -> UnitJson {
  today = time.date(Clock.now())
  database.read(request, state => unit_for(state, caller, serial, query.order, today))
}

pub fn unit_for(
  state: State,
  caller: SignedIn<Text>,
  serial: Serial,
  order: Order,
  today: Date,
) -> UnitJson {
  with_plan(find(state, caller, serial), state.planner(), order, today)
}

fn find(state: State, caller: SignedIn<Text>, serial: Serial) -> Unit {
  error.found(state.fleet.find(access.viewer_for(state, caller), serial))
}

data NewUnit is Json {
  serial: Serial,
  operator: OperatorCode,
  parts: List<Part>,
  done: List<Number> = [],
}

fn record(engineer: Engineer, request: Request, new: NewUnit) -> Response {
  turns.change_unit(request, engineer.caller, (state, tx) => {
    if state.fleet.find(access.viewer_for(state, engineer.caller), new.serial) is not none {
      fail error.conflict("that serial is recorded already", code: "taken")
    }

    gearbox = Gearbox { serial: new.serial, parts: Set.of(new.parts), done: Set.of(new.done) }
    unit = Unit { operator: new.operator, version: tx.new_id(), gearbox }
    Created(save(edit state, unit)).respond()
  })
}

// `version` is the one that the engineer started from. A new `operator` transfers the unit.
data Correction is Json {
  version: Text,
  operator: OperatorCode,
  parts: List<Part>,
  done: List<Number>,
}

fn correct(engineer: Engineer, request: Request, serial: Serial, new: Correction) -> Response {
  turns.change_unit(request, engineer.caller, (state, tx) => {
    if find(state, engineer.caller, serial).version != new.version {
      fail error.conflict("the unit's record has changed", code: "stale_version")
    }

    gearbox = Gearbox { serial, parts: Set.of(new.parts), done: Set.of(new.done) }
    unit = Unit { operator: new.operator, version: tx.new_id(), gearbox }
    http.json_of(200, save(edit state, unit))
  })
}

fn save(edit state: State, unit: Unit) -> UnitJson {
  state.check_operator(unit.operator)
  error.check(
    unit.gearbox.done.all(number => state.publication(number) is not none),
    "only a published bulletin can have been done",
    code: "unknown_bulletin",
  )
  state.fleet.save(unit)
  unit_json(unit)
}

// A unit that's removed, as when it's scrapped, is left out of every trial. So that's for a chief.
fn remove(chief: Chief, request: Request, serial: Serial) -> Response {
  turns.change_unit(request, chief.caller, (state, _) => {
    _ = find(state, chief.caller, serial)
    state.fleet.remove(serial)
    http.empty(204)
  })
}

data WorkDone is Json { bulletin: Number }

fn record_work(
  caller: SignedIn<Text>,
  request: Request,
  serial: Serial,
  done: WorkDone,
) -> Response {
  turns.change_unit(request, caller, (state, tx) => {
    var unit = find(state, caller, serial)
    planner = state.planner()
    work.carry_out(planner, edit unit.gearbox, done.bulletin) catch refusal {
      fail match refusal {
        :not_due => error.conflict("that bulletin isn't due on this unit", code: "not_due")
        :out_of_order => error.conflict("another bulletin comes first", code: "out_of_order")
        :held => error.conflict("that bulletin is held: see the unit's plan", code: "held")
      }
    }

    unit.version = tx.new_id()
    state.fleet.save(unit)
    http.json_of(200, with_plan(unit, planner, :plan, time.date(tx.now)))
  })
}
