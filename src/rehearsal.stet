// Tries some of a gearbox's bulletins in an order that isn't its plan's. That comes on top of the
// plan's own trial, so it has to be much quicker: it looks only at parts that are in a forbidden
// combination, and goes by their ids.
import ./bulletin { Gearbox, Number, Part }
import ./combination { Combination }
import ./ordering { Step }
import ./programme { Programme }
import ./safety { can_work_down, has_all_after, is_fitted_after, is_safe_turn, position_of }

data Swap { removes: List<Int>, fits: List<Int> }

pub type Rehearsal {
  parts: Set<Part>,  // A part's id is its position here.
  combinations: List<List<Int>>,
  swaps: List<Swap>,  // One for each step.
  positions: Map<Number, Int>,
}

pub spec fn Rehearsal.is_for(self, programme: Programme) -> Bool {
  @combinations.size == programme.forbidden.size
    and @swaps.size == programme.steps.size
    and (every at, combination in programme.forbidden {
      are_ids_of(@combinations[at], combination.parts, @parts)
        and every part in combination.parts { @parts.has(part) }
    })
    and (every at, step in programme.steps {
      are_ids_of(@swaps[at].removes, step.bulletin.removes, @parts)
        and are_ids_of(@swaps[at].fits, step.bulletin.fits, @parts)
    })
    and every number: Number {
      @positions.get(number)
        == programme.steps.find_last_where(step => step.bulletin.number == number)
    }
}

spec fn are_ids_of(ids: [Int], parts: [Part], known: Set<Part>) -> Bool {
  (every id in ids { 0 <= id < known.size })
    and every id, part in known.keys() { ids.has(id) == parts.has(part) }
}

pub fn Rehearsal.new(programme: Programme) -> Rehearsal {
  claim result.is_for(programme)

  var parts = Set<Part>()
  for combination in programme.forbidden { parts.extend(combination.parts) }
  positions = positions_in(programme.steps.map(step => step.bulletin.number))
  combinations = programme.forbidden.map(combination => ids_of(combination.parts, parts))
  swaps = programme.steps.map(step => Swap {
    removes: ids_of(step.bulletin.removes, parts),
    fits: ids_of(step.bulletin.fits, parts),
  })

  Rehearsal { parts, combinations, swaps, positions }
}

fn positions_in(numbers: [Number]) -> Map<Number, Int> {
  claim every number: Number {
    result.get(number) == numbers.find_last_where(each => each == number)
  }

  var positions = Map<Number, Int>()
  for at, number in numbers { positions[number] = at }
  positions
}

fn ids_of(parts: [Part], known: Set<Part>) -> List<Int> {
  claim are_ids_of(result, parts, known)

  parts.filter_map(part => known.position(part))
}

// Returns false if one of these comes before its prerequisite, or creates a forbidden combination.
pub fn Rehearsal.allows(self, programme: Programme, numbers: [Number], gearbox: Gearbox) -> Bool {
  proved require @is_for(programme)
  claim result == can_work_down(programme.steps, numbers, programme.forbidden, gearbox)

  steps = programme.steps
  var fitted = List.filled(@parts.size, false)
  set_at(edit fitted, ids_of(gearbox.parts.keys(), @parts), true)
  turns = positions_in(numbers)
  for turn, number in numbers {
    // `fitted` is the gearbox after the turns so far, and each of those was safe.
    invariant fitted.size == @parts.size and every id, part in @parts.keys() {
      fitted[id] == is_fitted_after(steps, numbers, turn, gearbox, part)
    }

    invariant every earlier in 0..turn {
      is_safe_turn(steps, numbers, earlier, programme.forbidden, gearbox)
    }

    at = @positions.get(number) else panic("it isn't in force")
    prove at == position_of(steps, number)
    if steps[at].needs.any(need => turns.get(need) is some(its_turn) and its_turn >= turn) {
      prove not is_safe_turn(steps, numbers, turn, programme.forbidden, gearbox)
      return false
    }

    spec before = fitted
    creates_any = @swap(at, programme.risks[at], edit fitted)
    prove every id, part in @parts.keys() {
      fitted[id] == is_fitted_after(steps, numbers, turn + 1, gearbox, part)
    }

    prove every risk, combination in programme.forbidden {
      are_all_set(before, @combinations[risk])
          == has_all_after(steps, numbers, turn, gearbox, combination)
        and are_all_set(fitted, @combinations[risk])
          == has_all_after(steps, numbers, turn + 1, gearbox, combination)
    } by {
      ids_stand_for_parts(
        @combinations[risk],
        combination,
        @parts,
        before,
        steps,
        numbers,
        turn,
        gearbox,
      )
      ids_stand_for_parts(
        @combinations[risk],
        combination,
        @parts,
        fitted,
        steps,
        numbers,
        turn + 1,
        gearbox,
      )
    }

    prove creates_any == not is_safe_turn(steps, numbers, turn, programme.forbidden, gearbox)
    if creates_any { return false }
  }

  true
}

// Swaps the parts of the step at `at`, and returns whether that created any of these combinations.
fn Rehearsal.swap(self, at: Int, risks: [Int], edit fitted: [Bool]) -> Bool {
  require 0 <= at < @swaps.size
  claim every id, was in old fitted {
    fitted[id] == (@swaps[at].fits.has(id) or (was and not @swaps[at].removes.has(id)))
  }

  claim result == any risk in risks {
    @combinations.get(risk) is some(ids)
      and are_all_set(fitted, ids)
      and not are_all_set(old fitted, ids)
  }

  absent = risks.filter(risk => not all_at(fitted, @combinations[risk]))
  set_at(edit fitted, @swaps[at].removes, false)
  set_at(edit fitted, @swaps[at].fits, true)
  absent.any(risk => all_at(fitted, @combinations[risk]))
}

spec fn are_all_set(fitted: [Bool], ids: [Int]) -> Bool {
  every id in ids { fitted.get(id) == true }
}

fn all_at(fitted: [Bool], ids: [Int]) -> Bool {
  claim result == are_all_set(fitted, ids)

  ids.all(id => fitted[id])
}

fn set_at(edit fitted: [Bool], ids: [Int], value: Bool) {
  claim every id, was in old fitted {
    fitted[id] == if ids.has(id) { value } else { was }
  }

  for id in ids { fitted[id] = value }
}

proof fn ids_stand_for_parts(
  ids: [Int],
  combination: Combination,
  known: Set<Part>,
  fitted: [Bool],
  steps: [Step],
  numbers: [Number],
  count: Int,
  gearbox: Gearbox,
) {
  require are_ids_of(ids, combination.parts, known),
    every part in combination.parts { known.has(part) }
  require fitted.size == known.size,
    every id, part in known.keys() {
      fitted[id] == is_fitted_after(steps, numbers, count, gearbox, part)
    }

  claim are_all_set(fitted, ids) == has_all_after(steps, numbers, count, gearbox, combination)
}
