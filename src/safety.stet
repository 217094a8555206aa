// What it means for a gearbox to be able to follow the bulletins. These are terms for claims, and
// share no code with programme.stet, which is proved against them.
import ./bulletin { Gearbox, has_met, names_part, Number, Part, still_needs }
import ./combination { Combination }
import ./sequence { Step }

// The part is in the gearbox once it has had whichever of the first `count` steps it still needs.
pub spec fn is_fitted(steps: [Step], count: Int, gearbox: Gearbox, part: Part) -> Bool {
  if count <= 0 or count > steps.size { return gearbox.parts.has(part) }
  last = steps[count - 1].bulletin
  was_fitted = is_fitted(steps, count - 1, gearbox, part)
  if not still_needs(gearbox, last) { return was_fitted }
  last.fits.has(part) or (was_fitted and not last.removes.has(part))
}

pub spec fn has_all_of(
  steps: [Step],
  count: Int,
  gearbox: Gearbox,
  combination: Combination,
) -> Bool {
  every part in combination.parts { is_fitted(steps, count, gearbox, part) }
}

// That bulletin is one of the first `count` steps, and the gearbox has met it or will have it done.
pub spec fn is_behind(steps: [Step], count: Int, gearbox: Gearbox, number: Number) -> Bool {
  any at in 0..min(count, steps.size) {
    steps[at].bulletin.number == number
      and (has_met(gearbox, steps[at].bulletin) or still_needs(gearbox, steps[at].bulletin))
  }
}

// If the gearbox needs that step, then it has the prerequisites by then, and the step creates no
// forbidden combination.
pub spec fn can_take(steps: [Step], at: Int, forbidden: [Combination], gearbox: Gearbox) -> Bool {
  if 0 <= at < steps.size and still_needs(gearbox, steps[at].bulletin) {
    (every need in steps[at].needs { is_behind(steps, at, gearbox, need) })
      and every combination in forbidden {
        has_all_of(steps, at, gearbox, combination)
          or not has_all_of(steps, at + 1, gearbox, combination)
      }
  } else {
    true
  }
}

// The gearbox can take every step, and ends with no forbidden combination.
pub spec fn can_follow(steps: [Step], forbidden: [Combination], gearbox: Gearbox) -> Bool {
  (every at in 0..steps.size { can_take(steps, at, forbidden, gearbox) })
    and every combination in forbidden { not has_all_of(steps, steps.size, gearbox, combination) }
}

// The gearbox has met each of the step's prerequisites already.
pub spec fn has_met_needs_of(step: Step, steps: [Step], gearbox: Gearbox) -> Bool {
  every need in step.needs {
    any earlier in steps {
      earlier.bulletin.number == need and has_met(gearbox, earlier.bulletin)
    }
  }
}

// `now` has no forbidden combination that `was` didn't.
pub spec fn gains_no_combination(forbidden: [Combination], was: Gearbox, now: Gearbox) -> Bool {
  every combination in forbidden {
    (every part in combination.parts { was.parts.has(part) })
      or not every part in combination.parts { now.parts.has(part) }
  }
}

// A part stays as it is through steps that don't name it.
pub proof fn parts_are_unchanged(steps: [Step], count: Int, gearbox: Gearbox) {
  require 0 <= count <= steps.size
  claim every part: Part {
    is_fitted(steps, count, gearbox, part) == gearbox.parts.has(part) or any at in 0..count {
      still_needs(gearbox, steps[at].bulletin) and names_part(steps[at].bulletin, part)
    }
  }

  if count > 0 { parts_are_unchanged(steps, count - 1, gearbox) }
}

// Two records that are equal may still list their parts and their work in different orders.
pub proof fn equal_gearboxes_fare_alike(
  steps: [Step],
  forbidden: [Combination],
  one: Gearbox,
  other: Gearbox,
) {
  require one == other, can_follow(steps, forbidden, one)
  claim can_follow(steps, forbidden, other)

  prove every step in steps {
    has_met(one, step.bulletin) == has_met(other, step.bulletin)
      and still_needs(one, step.bulletin) == still_needs(other, step.bulletin)
  }

  prove every count in 0..=steps.size {
    every part: Part {
      is_fitted(steps, count, one, part) == is_fitted(steps, count, other, part)
    }
  }
}
