// Recording that a bulletin has been carried out. Only the next one is accepted, since a trial
// vouches for no other order.
import ./bulletin { Gearbox, has_met, Number, Part, still_needs }
import ./ordering { Step }
import ./programme { Programme }
import ./safety { has_all_of, is_fitted }

pub type Refusal = not_due | out_of_order | held

pub fn carry_out(programme: Programme, edit gearbox: Gearbox, number: Number) {
  claim if fails { identical(gearbox, old gearbox) }

  // The work never creates a forbidden combination.
  claim every combination in programme.forbidden {
    (every part in combination.parts { (old gearbox).parts.has(part) })
      or not every part in combination.parts { gearbox.parts.has(part) }
  }

  // It was due, and each of its prerequisites had been met.
  claim if succeeds {
    any step in programme.steps {
      step.bulletin.number == number
        and still_needs(old gearbox, step.bulletin)
        and every need in step.needs {
          any earlier in programme.steps {
            earlier.bulletin.number == need and has_met(old gearbox, earlier.bulletin)
          }
        }
    }
  }

  steps = programme.steps
  at = steps.find_where(step => step.bulletin.number == number and step.bulletin.is_due_on(gearbox))
    else fail Refusal.not_due
  if programme.try_on(gearbox) is some(stop) and stop.at <= at { fail Refusal.held }
  if steps[..at].any(step => step.bulletin.is_due_on(gearbox)) { fail Refusal.out_of_order }

  proof parts_are_unchanged(steps, at, gearbox)
  steps[at].bulletin.swap_parts(edit gearbox.parts)
  gearbox.done.add(number)
}

proof fn parts_are_unchanged(steps: [Step], count: Int, gearbox: Gearbox) {
  require 0 <= count <= steps.size
  require every at in 0..count { not still_needs(gearbox, steps[at].bulletin) }
  claim every part: Part {
    is_fitted(steps, count, gearbox, part) == gearbox.parts.has(part)
  }

  if count > 0 { parts_are_unchanged(steps, count - 1, gearbox) }
}
