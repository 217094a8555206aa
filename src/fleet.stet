// The recorded gearboxes. The table is private, so a unit can only be read for a Viewer or an
// Engineer.
import server/saved_state { Tx }
import server/store
import ./access { Engineer, Viewer }
import ./bulletin { Bulletin, Gearbox, Standing, standing_of }
import ./paging { PageSize }
import ./plans { Planner }
import ./roles { Role }
import ./serials { Serial }

// `operator` is an operator's code. `version` is new at every change, and is never used again, even
// if the serial is removed and recorded afresh.
pub data Unit { operator: Text, version: Text, gearbox: Gearbox }

pub data UnitIndexes { operator: store.Index<Text> }

pub UnitIndexes is store.Indexes<Int, Unit> {
  fn add_keys(edit self, _serial: Int, unit: Unit) { @operator.add(unit.operator) }
}

pub type Units = store.Table<Int, Unit, store.InMemory, UnitIndexes>

pub type Fleet { units: Units = store.Table() }  // by serial
pub Fleet is store.Tables

pub fn Fleet.new() -> Fleet { Fleet {} }

pub spec fn Fleet.shown_to(self, viewer: Viewer, serial: Int) -> Unit? {
  unit = try @units.row(serial)
  if viewer.operator is some(code) and unit.operator != code { none } else { unit }
}

// Another operator's unit looks like one that doesn't exist.
pub fn Fleet.find(self, viewer: Viewer, serial: Int) -> Unit? {
  claim identical(result, @shown_to(viewer, serial))

  unit = try @units.get(serial)
  if viewer.sees(unit.operator) { unit } else { none }
}

// `next` is the serial that the next page starts from.
pub data UnitPage { units: List<Unit>, next: Int? }

// A page ends early once its units and their plans may list this many parts and bulletins, so that
// a reply stays small.
const max_codes_per_page = 50_000

// This doesn't use the store's `page`, since a proof can't tell which rows that leaves out.
pub fn Fleet.page(self, viewer: Viewer, first: Int, limit: PageSize, planner: Planner) -> UnitPage {
  claim every unit in result.units {
    any serial: Int {
      is_on_page(serial, first, result.next) and identical(@shown_to(viewer, serial), some(unit))
    }
  }

  claim every serial: Int {
    if is_on_page(serial, first, result.next) and @shown_to(viewer, serial) is some(unit) {
      any listed in result.units { identical(listed, unit) }
    }
  }

  // Each page moves on, so following `next` reaches every unit.
  claim if result.next is some(next) { next > first and @shown_to(viewer, next) is not none }
  claim result.units.size <= limit

  serials = @serials_from(viewer, first)
  count = how_many_fit(serials.first_items(limit).map(serial => @code_count(serial, planner)))
  units = serials[..count].map(serial => @units.get(serial) else panic("it was just listed"))
  UnitPage { units, next: serials.get(count) }
}

fn Fleet.code_count(self, serial: Int, planner: Planner) -> Int {
  @units.read(serial, (Unit { gearbox, .. }) => {
    gearbox.parts.size + gearbox.done.size + planner.most_codes_for(gearbox)
  }) else panic("it was just listed")
}

fn how_many_fit(code_counts: [Int]) -> Size {
  claim min(1, code_counts.size) <= result <= code_counts.size

  var total = 0
  for at, count in code_counts {
    total += count
    if total >= max_codes_per_page { return at + 1 }
  }

  code_counts.size
}

pub proof fn pages_agree(
  one: Fleet,
  other: Fleet,
  viewer: Viewer,
  first: Int,
  limit: PageSize,
  planner: Planner,
) {
  require every serial: Int {
    identical(one.shown_to(viewer, serial), other.shown_to(viewer, serial))
  }

  claim identical(
    one.page(viewer, first, limit, planner),
    other.page(viewer, first, limit, planner),
  )

  same_members_sorted(
    one.serials_from(viewer, first),
    other.serials_from(viewer, first),
    (a, b) => a < b,
  )
  prove every serial in one.serials_from(viewer, first) {
    identical(one.units.row(serial), other.units.row(serial))
  }
}

pub spec fn is_on_page(serial: Int, first: Int, next: Int?) -> Bool {
  first <= serial and (if next is some(end) { serial < end } else { true })
}

fn Fleet.serials_from(self, viewer: Viewer, first: Int) -> List<Int> {
  claim every serial: Int {
    result.has(serial) == (serial >= first and @shown_to(viewer, serial) is not none)
  }

  claim every later in 0..result.size {
    every earlier in 0..later { result[earlier] < result[later] }
  }

  match viewer.operator {
    some(code) => @units.all_with_key(it => it.operator, code).from(first).keys()
    none => @units.all().from(first).keys()
  }
}

pub data UnitStanding { serial: Int, standing: Standing }

pub spec fn are_in_order(standings: [UnitStanding]) -> Bool {
  every later in 0..standings.size {
    every earlier in 0..later { standings[earlier].serial < standings[later].serial }
  }
}

// Says how each of the viewer's units stands with the bulletin, in order of serial.
pub fn Fleet.standings(self, viewer: Viewer, bulletin: Bulletin) -> List<UnitStanding> {
  claim every each in result {
    @shown_to(viewer, each.serial) is some(unit)
      and each.standing == standing_of(unit.gearbox, bulletin)
  }

  claim every serial: Int {
    if @shown_to(viewer, serial) is not none {
      any each in result { each.serial == serial }
    }
  }

  claim are_in_order(result)

  @serials_from(viewer, Int.min_value()).map(serial => UnitStanding {
    serial,
    standing: @units.read(serial, unit => bulletin.standing_on(unit.gearbox))
      else panic("it was just listed"),
  })
}

pub proof fn standings_agree(one: Fleet, other: Fleet, viewer: Viewer, bulletin: Bulletin) {
  require every serial: Int {
    identical(one.shown_to(viewer, serial), other.shown_to(viewer, serial))
  }

  claim one.standings(viewer, bulletin) == other.standings(viewer, bulletin)

  first = Int.min_value()
  same_members_sorted(
    one.serials_from(viewer, first),
    other.serials_from(viewer, first),
    (a, b) => a < b,
  )
}

pub fn Fleet.all(self, _: Engineer) -> read Units { @units }

pub spec fn Fleet.table(self) -> Units { @units }

// This compares every unit, since `is_unchanged_from` sees only the edits of one change.
pub fn Fleet.has_same_units_as(self, other: Fleet) -> Bool {
  claim result == every serial: Int { @units.row(serial) == other.units.row(serial) }

  other.units.all().keys().all(serial => @units.has(serial))
    and @units.all().keys().all(serial => @units.get(serial) == other.units.get(serial))
}

pub fn Fleet.is_unchanged_from(self, before: Fleet) -> Bool {
  @units.all_changes(before.units, (_, _, _) => false)
}

pub fn Fleet.save(edit self, take unit: Unit) { @units.put(unit.gearbox.serial, unit) }
pub fn Fleet.remove(edit self, serial: Serial) { @units.remove(serial) }

// The part of `State.rules` that's about units. `employer` is the caller's operator, if any, and
// `is_work` says whether one bulletin's work leads from the first gearbox to the second.
pub fn Fleet.guard_rules(
  self,
  before: Fleet,
  employer: Text?,
  is_work: fn(Gearbox, Gearbox) -> Bool,
  edit tx: Tx,
) {
  by_right = @units.all_changes(before.units, (_, was, now) => {
    later = now else return tx.role == Role.chief_engineer.rank
    if roles.is_engineer(tx.role) { return true }
    was is some(earlier)
      and employer == earlier.operator
      and later.operator == earlier.operator
      and is_work(earlier.gearbox, later.gearbox)
  })

  tx.guard_rule(
    "an engineer records a unit, its operator adds work, and a chief removes it",
    by_right,
  )
}
