// The recorded gearboxes. The table is private, so a unit can only be read for a Viewer or an
// Engineer.
import server/saved_state { Tx }
import server/store
import ./access { Engineer, Viewer }
import ./bulletin { Gearbox }
import ./paging { Page, Wanted }
import ./roles { Role }
import ./serials { Serial }

// `operator` is an operator's code. `version` is new at every change, and is never used again, even
// if the serial is removed and recorded afresh.
pub data Unit { operator: Text, version: Text, gearbox: Gearbox }

pub data UnitIndexes { operator: store.Index<Text> }

pub UnitIndexes is store.Indexes<Int, Unit> {
  fn add_keys(edit self, _serial: Int, unit: Unit) { @operator.add(unit.operator) }
}

pub type Units = store.Table<Int, Unit, store.InMemory, UnitIndexes>

pub type Fleet { units: Units = store.Table() }  // by serial
pub Fleet is store.Tables

pub fn Fleet.new() -> Fleet { Fleet {} }

// Another operator's unit looks like one that doesn't exist.
pub fn Fleet.find(self, viewer: Viewer, serial: Serial) -> Unit? {
  claim if result is some(unit) and viewer.operator is some(code) { unit.operator == code }

  unit = try @units.get(serial)
  if viewer.sees(unit.operator) { unit } else { none }
}

pub fn Fleet.page(self, viewer: Viewer, wanted: Wanted) -> Page<Unit> {
  claim if viewer.operator is some(code) {
    every unit in result.items { unit.operator == code }
  }

  page = if viewer.operator is some(code) {
    @units.all_with_key(it => it.operator, code).page(wanted.from, wanted.limit, (_, unit) => unit)
  } else {
    @units.all().page(wanted.from, wanted.limit, (_, unit) => unit)
  }

  Page { items: page.items, next: page.next }
}

pub fn Fleet.all(self, _: Engineer) -> read Units { @units }

pub spec fn Fleet.table(self) -> Units { @units }

pub fn Fleet.is_unchanged_from(self, before: Fleet) -> Bool {
  @units.all_changes(before.units, (_, _, _) => false)
}

pub fn Fleet.save(edit self, take unit: Unit) { @units.put(unit.gearbox.serial, unit) }
pub fn Fleet.remove(edit self, serial: Serial) { @units.remove(serial) }

// The part of `State.rules` that's about units. `employer` is the caller's operator, if any, and
// `is_work` says whether one bulletin's work leads from the first gearbox to the second.
pub fn Fleet.guard_rules(
  self,
  before: Fleet,
  employer: Text?,
  is_work: fn(Gearbox, Gearbox) -> Bool,
  edit tx: Tx,
) {
  by_right = @units.all_changes(before.units, (_, was, now) => {
    later = now else return tx.role == Role.chief_engineer.rank
    if roles.is_engineer(tx.role) { return true }
    was is some(earlier)
      and employer == earlier.operator
      and later.operator == earlier.operator
      and is_work(earlier.gearbox, later.gearbox)
  })

  tx.guard_rule(
    "an engineer records a unit, its operator adds work, and a chief removes it",
    by_right,
  )
}
