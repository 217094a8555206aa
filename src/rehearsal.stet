// Tries some of a gearbox's bulletins in an order that isn't its plan's. That comes on top of the
// plan's own trial, so it has to be much quicker: it looks only at parts that are in a forbidden
// combination, and goes by their ids.
import ./bulletin { Gearbox, Number, Part }
import ./programme { Programme }

data Swap { removes: List<Int>, fits: List<Int> }

pub type Rehearsal {
  parts: Set<Part>,  // A part's id is its position here.
  combinations: List<List<Int>>,
  swaps: List<Swap>,  // One for each step.
  positions: Map<Number, Int>,
}

pub fn Rehearsal.new(programme: Programme) -> Rehearsal {
  var parts = Set<Part>(), positions = Map<Number, Int>()
  for combination in programme.forbidden { parts.extend(combination.parts) }
  for at, step in programme.steps { positions[step.bulletin.number] = at }
  combinations = programme.forbidden.map(combination => ids_of(combination.parts, parts))
  swaps = programme.steps.map(step => Swap {
    removes: ids_of(step.bulletin.removes, parts),
    fits: ids_of(step.bulletin.fits, parts),
  })

  Rehearsal { parts, combinations, swaps, positions }
}

fn ids_of(parts: [Part], known: Set<Part>) -> List<Int> {
  parts.filter_map(part => known.position(part))
}

// Returns false if one of these comes before its prerequisite, or creates a forbidden combination.
pub fn Rehearsal.allows(self, programme: Programme, numbers: [Number], gearbox: Gearbox) -> Bool {
  var fitted = List.filled(@parts.size, false), left = Set.of(numbers)
  set_at(edit fitted, ids_of(gearbox.parts.keys(), @parts), true)
  for number in numbers {
    at = @positions.get(number) else panic("it isn't in force")
    if programme.steps[at].needs.any(need => left.has(need)) { return false }

    absent = programme.risks[at].filter(risk => not all_at(fitted, @combinations[risk]))
    set_at(edit fitted, @swaps[at].removes, false)
    set_at(edit fitted, @swaps[at].fits, true)
    if absent.any(risk => all_at(fitted, @combinations[risk])) { return false }
    left.swap_remove(number)
  }

  true
}

fn all_at(fitted: [Bool], ids: [Int]) -> Bool { ids.all(id => fitted[id]) }

fn set_at(edit fitted: [Bool], ids: [Int], value: Bool) {
  for id in ids { fitted[id] = value }
}
