// Recording that a bulletin has been carried out. Only the next one is accepted, since a trial
// vouches for no other order.
import ./bulletin { Bulletin, Gearbox, has_met, Number, Part, still_needs }
import ./ordering { Step }
import ./programme { Programme }
import ./safety { can_take, has_all_of, is_fitted }

pub type Refusal = not_due | out_of_order | held

// That step has this number, is the first that the gearbox still needs, and is safe for it to take.
spec fn is_next(programme: Programme, at: Int, gearbox: Gearbox, number: Number) -> Bool {
  steps = programme.steps
  0 <= at < steps.size
    and steps[at].bulletin.number == number
    and still_needs(gearbox, steps[at].bulletin)
    and (every earlier in 0..at { not still_needs(gearbox, steps[earlier].bulletin) })
    and can_take(steps, at, programme.forbidden, gearbox)
}

spec fn shows_work(was: Gearbox, bulletin: Bulletin, now: Gearbox) -> Bool {
  now.serial == was.serial
    and (every number: Number {
      now.done.has(number) == (was.done.has(number) or number == bulletin.number)
    })
    and every part: Part {
      now.parts.has(part)
        == (bulletin.fits.has(part) or (was.parts.has(part) and not bulletin.removes.has(part)))
    }
}

pub fn carry_out(programme: Programme, edit gearbox: Gearbox, number: Number) {
  claim if fails { identical(gearbox, old gearbox) }

  // The work never creates a forbidden combination.
  claim every combination in programme.forbidden {
    (every part in combination.parts { (old gearbox).parts.has(part) })
      or not every part in combination.parts { gearbox.parts.has(part) }
  }

  // It was due, and each of its prerequisites had been met.
  claim if succeeds {
    any step in programme.steps {
      step.bulletin.number == number
        and still_needs(old gearbox, step.bulletin)
        and every need in step.needs {
          any earlier in programme.steps {
            earlier.bulletin.number == need and has_met(old gearbox, earlier.bulletin)
          }
        }
    }
  }

  // The next bulletin is always accepted if it's safe, and no other ever is.
  claim succeeds
    == any at in 0..programme.steps.size { is_next(programme, at, old gearbox, number) }

  // The record then shows that bulletin's work, and nothing else.
  claim if succeeds {
    any at in 0..programme.steps.size {
      is_next(programme, at, old gearbox, number)
        and shows_work(old gearbox, programme.steps[at].bulletin, gearbox)
    }
  }

  steps = programme.steps
  at = steps.find_where(step => step.bulletin.number == number and step.bulletin.is_due_on(gearbox))
    else fail Refusal.not_due
  if programme.try_on(gearbox) is some(stop) and stop.at <= at { fail Refusal.held }
  if steps[..at].any(step => step.bulletin.is_due_on(gearbox)) { fail Refusal.out_of_order }

  proof parts_are_unchanged(steps, at, gearbox)
  steps[at].bulletin.swap_parts(edit gearbox.parts)
  gearbox.done.add(number)
}

proof fn parts_are_unchanged(steps: [Step], count: Int, gearbox: Gearbox) {
  require 0 <= count <= steps.size
  require every at in 0..count { not still_needs(gearbox, steps[at].bulletin) }
  claim every part: Part {
    is_fitted(steps, count, gearbox, part) == gearbox.parts.has(part)
  }

  if count > 0 { parts_are_unchanged(steps, count - 1, gearbox) }
}
