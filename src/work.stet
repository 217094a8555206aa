// Recording that a bulletin has been carried out. A trial vouches only for the plan's order, so one
// may go ahead of its turn only if it waits for none of those that it passes.
import ./bulletin { Gearbox, Number, shows_work, still_needs }
import ./early_work { spoils_nothing }
import ./flaws { all_keep_stored_rules }
import ./plans { is_clear_through, Planner }
import ./programme { Programme }
import ./safety { gains_no_combination, has_met_needs_of }
import ./waits { waits_on }

pub type Refusal = not_due | out_of_order | held

// That step has this number, is `ready` on the gearbox, and waits for no other.
pub spec fn may_be_done(programme: Programme, at: Int, gearbox: Gearbox, number: Number) -> Bool {
  steps = programme.steps
  0 <= at < steps.size
    and steps[at].bulletin.number == number
    and still_needs(gearbox, steps[at].bulletin)
    and is_clear_through(programme, at, gearbox)
    and (every earlier in 0..at { not waits_on(programme, gearbox, at, earlier) })
    // A number is never used twice, but a Programme doesn't say so.
    and every earlier in 0..at {
      steps[earlier].bulletin.number != number or not still_needs(gearbox, steps[earlier].bulletin)
    }
}

pub fn carry_out(planner: Planner, edit gearbox: Gearbox, number: Number) {
  spec programme = planner.programme
  claim if fails { identical(gearbox, old gearbox) }

  // The work never creates a forbidden combination.
  claim gains_no_combination(programme.forbidden, old gearbox, gearbox)

  // It was due, and each of its prerequisites had been met.
  claim if succeeds {
    any step in programme.steps {
      step.bulletin.number == number
        and still_needs(old gearbox, step.bulletin)
        and has_met_needs_of(step, programme.steps, old gearbox)
    }
  }

  // A ready bulletin that waits for none is always accepted, and no other ever is.
  claim succeeds
    == any at in 0..programme.steps.size { may_be_done(programme, at, old gearbox, number) }

  // The record then shows that bulletin's work, and nothing else.
  claim if succeeds {
    any at in 0..programme.steps.size {
      may_be_done(programme, at, old gearbox, number)
        and shows_work(old gearbox, programme.steps[at].bulletin, gearbox)
    }
  }

  // The rest of the plan holds as it did, and leads to the same parts.
  claim if succeeds and all_keep_stored_rules(planner.published) {
    any at, step in programme.steps {
      step.bulletin.number == number and spoils_nothing(programme, at, old gearbox, gearbox)
    }
  }

  steps = planner.programme.steps
  at = steps.find_where(step => step.bulletin.number == number and step.bulletin.is_due_on(gearbox))
    else fail Refusal.not_due
  obstacles = planner.obstacles_to(at, gearbox)
  if obstacles.is_held { fail Refusal.held }
  if obstacles.waits_for is not none { fail Refusal.out_of_order }

  proof safety.parts_are_unchanged(steps, at, gearbox)
  steps[at].bulletin.swap_parts(edit gearbox.parts)
  gearbox.done.add(number)
  prove if all_keep_stored_rules(planner.published) {
    spoils_nothing(programme, at, old gearbox, gearbox)
  } by {
    early_work.leaves_the_plan_intact(planner.published, programme, at, old gearbox, gearbox)
  }
}
