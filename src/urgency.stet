// Lists a plan's `ready` jobs with the most urgent at the top.
import time { Date }
import ./bulletin { Gearbox, Number, Part, still_needs }
import ./flaws { all_keep_stored_rules }
import ./plans { entries_of, is_true_job, Job, needed_among, Plan, Planner }
import ./programme { Programme }
import ./reordering { can_record, keeps_waits, lists_what_is_due }
import ./safety { can_take, is_fitted_after }
import ./sequence { have_own_numbers, position_of, Step }
import ./waits { day_of, is_do_by, waits_on }

pub type Order = plan | deadline

// Mechanics work down the list, so it goes by `do_by` and not `comply_by`. That way no job passes
// one that it must wait for.
pub fn plan_for(planner: Planner, gearbox: Gearbox, order: Order, today: Date) -> Plan {
  spec usual = planner.plan_for(gearbox, today)
  claim identical(result, Plan { ..usual, ready: result.ready })
  claim is_permutation(result.ready, usual.ready)
  claim if order is :plan {
    identical(result, usual)
  } else {
    is_by_do_by(result.ready, usual.ready)
  }

  claim if all_keep_stored_rules(planner.published) {
    is_safe(result.ready, usual.ready, planner.programme, gearbox)
  } by {
    is_safe_to_list(result.ready, usual.ready, planner, gearbox, today)
  }

  var plan = planner.plan_for(gearbox, today)
  if order is :deadline { plan.ready = by_do_by(plan.ready) }
  plan
}

fn by_do_by(ready: [Job]) -> List<Job> {
  claim is_permutation(result, ready) and is_by_do_by(result, ready)

  ready.sorted_by(job => day_of(job.do_by))
}

// The earliest date is first, those with none are last, and ties keep their order in `ready`.
spec fn is_by_do_by(listed: [Job], ready: [Job]) -> Bool {
  listed.sorted((a, b) => is_sooner(a.do_by, b.do_by))
    and keeps_ties(listed, ready, (a, b) => is_sooner(a.do_by, b.do_by))
}

spec fn is_sooner(one: Date?, other: Date?) -> Bool {
  one is some(date) and if other is some(later) { date < later }
}

// From the top, no job comes before its prerequisite or creates a forbidden combination, each can
// be recorded, and the gearbox ends with the parts that `ready` would leave.
spec fn is_safe(listed: [Job], ready: [Job], programme: Programme, gearbox: Gearbox) -> Bool {
  steps = programme.steps
  can_record(numbers_of(listed), programme, gearbox) and every part: Part {
    is_fitted_after(steps, numbers_of(listed), listed.size, gearbox, part)
      == is_fitted_after(steps, numbers_of(ready), ready.size, gearbox, part)
  }
}

spec fn numbers_of(jobs: [Job]) -> [Number] { jobs.map(job => job.number) }

// ## Why both orders are safe to work down

proof fn is_safe_to_list(
  listed: [Job],
  ready: [Job],
  planner: Planner,
  gearbox: Gearbox,
  today: Date,
) {
  require all_keep_stored_rules(planner.published)
  require listed == ready or is_by_do_by(listed, ready)
  require every job in ready { is_true_job(job, planner.programme, gearbox, today) }
  require any count in 0..=planner.programme.steps.size {
    are_ready(ready, planner.programme, count, gearbox)
  }

  claim is_safe(listed, ready, planner.programme, gearbox)

  programme = planner.programme
  steps = programme.steps
  prove every one in 0..steps.size {
    every other in 0..one { steps[one].bulletin.number != steps[other].bulletin.number }
  } by {
    sequence.numbers_differ(planner.published, steps, one, other)
  }

  prove have_own_numbers(steps)

  prove every count in 0..=steps.size {
    if are_ready(ready, programme, count, gearbox) { is_safe(listed, ready, programme, gearbox) }
  } by {
    follow_the_steps(ready, steps, count, gearbox)
    if listed != ready { do_by_keeps_waits(listed, ready, programme, gearbox, today) }
    prove lists_what_is_due(numbers_of(listed), steps, count, gearbox)
    prove keeps_waits(numbers_of(ready), programme, gearbox)
    reordering.is_accepted(numbers_of(listed), planner.published, programme, count, gearbox)
    reordering.ends_as_planned(numbers_of(listed), programme, count, gearbox)
    reordering.ends_as_planned(numbers_of(ready), programme, count, gearbox)
  }
}

spec fn are_ready(ready: [Job], programme: Programme, count: Int, gearbox: Gearbox) -> Bool {
  0 <= count <= programme.steps.size
    and entries_of(ready) == needed_among(programme.steps[..count], gearbox)
    and every at in 0..count { can_take(programme.steps, at, programme.forbidden, gearbox) }
}

spec fn are_in_plan_order(jobs: [Job], steps: [Step]) -> Bool {
  every lower in 0..jobs.size {
    every upper in 0..lower {
      position_of(steps, jobs[upper].number) < position_of(steps, jobs[lower].number)
    }
  }
}

proof fn follow_the_steps(ready: [Job], steps: [Step], count: Int, gearbox: Gearbox) {
  require have_own_numbers(steps), 0 <= count <= steps.size
  require entries_of(ready) == needed_among(steps[..count], gearbox)
  claim lists_what_is_due(numbers_of(ready), steps, count, gearbox)
    and are_in_plan_order(ready, steps)

  if count > 0 {
    rest = if still_needs(gearbox, steps[count - 1].bulletin) {
      ready[..ready.size - 1]
    } else {
      ready
    }

    follow_the_steps(rest, steps, count - 1, gearbox)
  }
}

proof fn do_by_keeps_waits(
  listed: [Job],
  ready: [Job],
  programme: Programme,
  gearbox: Gearbox,
  today: Date,
) {
  require have_own_numbers(programme.steps), are_in_plan_order(ready, programme.steps)
  require every job in ready { is_true_job(job, programme, gearbox, today) }
  require is_by_do_by(listed, ready)
  claim keeps_waits(numbers_of(listed), programme, gearbox)

  steps = programme.steps
  prove every job in listed {
    is_do_by(job.do_by, programme, gearbox, position_of(steps, job.number))
  }

  prove every lower in 0..listed.size {
    every upper in 0..lower {
      listed[upper].number != listed[lower].number
        and not waits_on(
          programme,
          gearbox,
          position_of(steps, listed[upper].number),
          position_of(steps, listed[lower].number),
        )
    }
  } by {
    (above, below) = (listed[upper], listed[lower])
    (later, earlier) = (position_of(steps, above.number), position_of(steps, below.number))

    // A job's `do_by` is no later than that of any which waits for it, and ties keep the plan's
    // order.
    prove if waits_on(programme, gearbox, later, earlier) {
      not is_sooner(above.do_by, below.do_by)
    }

    prove is_sooner(above.do_by, below.do_by) or later < earlier
  }
}
