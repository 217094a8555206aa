// Why work that goes ahead of its turn leaves the rest of a plan as it was. This is all proof.
// `leaves_the_plan_intact` is the result, which work.stet and from_the_top.stet use.
import ./bulletin { Bulletin, Gearbox, has_met, names_part, Part, shows_work, still_needs }
import ./flaws { all_keep_stored_rules }
import ./programme { Programme }
import ./safety { can_take, has_all_of, is_fitted }
import ./sequence { are_in_force, repeat_nothing, Step }
import ./waits { touches, waits_on }

// With the step at `at` done, the same other steps are due, and the same steps are safe, so those
// that were ready still are. From that step's place on, the parts are those of the plan's order.
pub spec fn spoils_nothing(programme: Programme, at: Int, was: Gearbox, now: Gearbox) -> Bool {
  (steps, forbidden) = (programme.steps, programme.forbidden)
  (every other, step in steps {
    still_needs(now, step.bulletin) == (other != at and still_needs(was, step.bulletin))
  })
    and (every other in 0..steps.size {
      can_take(steps, other, forbidden, now) == can_take(steps, other, forbidden, was)
    })
    and every count in at + 1..=steps.size {
      every part: Part {
        is_fitted(steps, count, now, part) == is_fitted(steps, count, was, part)
      }
    }
}

pub proof fn leaves_the_plan_intact(
  published: [Bulletin],
  programme: Programme,
  at: Int,
  was: Gearbox,
  now: Gearbox,
) {
  require all_keep_stored_rules(published)
  require are_in_force(programme.steps, published), repeat_nothing(programme.steps, published)
  require 0 <= at < programme.steps.size, still_needs(was, programme.steps[at].bulletin)
  require can_take(programme.steps, at, programme.forbidden, was)
  require every earlier in 0..at { not waits_on(programme, was, at, earlier) }
  require shows_work(was, programme.steps[at].bulletin, now)
  claim spoils_nothing(programme, at, was, now)

  steps = programme.steps
  prove every other in 0..steps.size {
    if other != at {
      has_met(now, steps[other].bulletin) == has_met(was, steps[other].bulletin)
    }
  } by {
    sequence.numbers_differ(published, steps, at, other)
    flaws.credits_only_what_is_retired(published, steps[other].bulletin)
  }

  prove every count in 0..=steps.size {
    every part: Part { fares_as_expected(steps, at, count, was, now, part) }
  }

  prove every other in 0..steps.size {
    can_take(steps, other, programme.forbidden, now)
      == can_take(steps, other, programme.forbidden, was)
  } by {
    is_as_safe(programme, at, other, was, now)
  }
}

// The step at `at` has been done, and was due. No other step is met that wasn't.
spec fn is_only_change(steps: [Step], at: Int, was: Gearbox, now: Gearbox) -> Bool {
  0 <= at < steps.size
    and still_needs(was, steps[at].bulletin)
    and shows_work(was, steps[at].bulletin, now)
    and every other, step in steps {
      has_met(now, step.bulletin) == (other == at or has_met(was, step.bulletin))
        and still_needs(now, step.bulletin) == (other != at and still_needs(was, step.bulletin))
    }
}

// Only the early step's own parts differ from the plan's order, and only until its turn comes.
spec fn fares_as_expected(
  steps: [Step],
  at: Int,
  count: Int,
  was: Gearbox,
  now: Gearbox,
  part: Part,
) -> Bool {
  if count <= at and steps.get(at) is some(early) and names_part(early.bulletin, part) {
    is_fitted(steps, count, now, part) == now.parts.has(part)
  } else {
    is_fitted(steps, count, now, part) == is_fitted(steps, count, was, part)
  }
}

proof fn is_as_safe(programme: Programme, at: Int, other: Int, was: Gearbox, now: Gearbox) {
  require 0 <= other < programme.steps.size, is_only_change(programme.steps, at, was, now)
  require can_take(programme.steps, at, programme.forbidden, was)
  require not waits_on(programme, was, at, other)
  require every part: Part {
    fares_as_expected(programme.steps, at, other, was, now, part)
      and fares_as_expected(programme.steps, at, other + 1, was, now, part)
  }

  claim can_take(programme.steps, other, programme.forbidden, now)
    == can_take(programme.steps, other, programme.forbidden, was)

  steps = programme.steps
  if other != at and still_needs(was, steps[other].bulletin) {
    // If the early step touches a combination, then no step that it passed does.
    prove every combination in programme.forbidden {
      if other < at and touches(steps[at].bulletin, combination) {
        has_all_of(steps, other + 1, now, combination) == has_all_of(steps, other, now, combination)
          and has_all_of(steps, other + 1, was, combination)
            == has_all_of(steps, other, was, combination)
      }
    }
  }
}
