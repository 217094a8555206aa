// Finds the parts that only drafts mention, since those may be mistyped.
import ./access { Engineer }
import ./bulletin { Bulletin, names_part, Part }
import ./fleet { Units }
import ./state { State }

spec fn is_in_a_unit(units: Units, part: Part) -> Bool {
  any serial: Int {
    units.row(serial) is some(unit) and unit.gearbox.parts.has(part)
  }
}

spec fn is_known(state: State, part: Part) -> Bool {
  is_in_a_unit(state.fleet.table(), part)
    or (any combination in state.stored_combinations() { combination.parts.has(part) })
    or (any bulletin in state.published() { names_part(bulletin, part) })
}

spec fn is_ascending(parts: [Part]) -> Bool {
  every later in 0..parts.size {
    every earlier in 0..later { parts[earlier] < parts[later] }
  }
}

// Returns a list for each draft. The records are read just once, however many drafts there are.
pub fn of_each(state: State, engineer: Engineer, drafts: [Bulletin]) -> List<List<Part>> {
  claim result.size == drafts.size
  claim every at, draft in drafts {
    every part: Part {
      result[at].has(part) == (names_part(draft, part) and not is_known(state, part))
    }
  }

  claim every parts in result { is_ascending(parts) }

  unknown = without_known(state, engineer, Set.of(parts_of(drafts)))
  drafts.map(draft => named_among(draft, unknown))
}

fn without_known(state: State, engineer: Engineer, parts: Set<Part>) -> Set<Part> {
  claim every part: Part {
    result.has(part) == (parts.has(part) and not is_known(state, part))
  }

  if parts.is_empty() { return parts }

  var left = copy parts
  strike_out_fitted(edit left, state.fleet.all(engineer))
  strike_out(edit left, state.combinations().flat_map(each => each.parts))
  strike_out(edit left, parts_of(state.published_and([])))
  left
}

fn parts_of(bulletins: [Bulletin]) -> List<Part> {
  claim every part: Part {
    result.has(part) == any bulletin in bulletins { names_part(bulletin, part) }
  }

  bulletins.flat_map(each => each.removes + each.fits)
}

// This goes unit by unit, since a list of the whole fleet's parts might not fit in memory.
fn strike_out_fitted(edit left: Set<Part>, units: Units) {
  claim every part: Part {
    left.has(part) == ((old left).has(part) and not is_in_a_unit(units, part))
  }

  for row in units.all() {
    invariant every part: Part {
      left.has(part)
        == ((old left).has(part) and not any serial: Int {
          not _rest.rows_left().has(serial)
            and units.row(serial) is some(unit)
            and unit.gearbox.parts.has(part)
        })
    }

    strike_out(edit left, row.value().gearbox.parts.keys())
  }
}

fn strike_out(edit left: Set<Part>, known: [Part]) {
  claim every part: Part {
    left.has(part) == ((old left).has(part) and not known.has(part))
  }

  for part in known { left.swap_remove(part) }
}

fn named_among(draft: Bulletin, parts: Set<Part>) -> List<Part> {
  claim every part: Part {
    result.has(part) == (names_part(draft, part) and parts.has(part))
  }

  claim is_ascending(result)

  Set.of(draft.removes + draft.fits).keys().filter(part => parts.has(part)).sorted()
}
