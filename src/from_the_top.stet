// Proves that a plan's `ready` jobs can be worked from the top, in either order. This is all proof.
//
// Start with `can_be_worked`, which is what `urgency.plan_for` claims. `either_order_can_be_worked`
// proves it from three facts, which each have a section below:
// 1. Either order lists just the jobs that are ready, and none above one that it must wait for.
// 2. The top job of such a list is accepted. That leaves the rest of the plan as it was, as
//    early_work.stet proves, so the next job is accepted too.
// 3. Jobs that name the same part wait for one another, so every such list leaves the same parts.
import time { Date }
import ./bulletin { Bulletin, Gearbox, names_part, Number, Part, shows_work, still_needs }
import ./early_work
import ./flaws { all_keep_stored_rules }
import ./plans { entries_of, is_true_job, Job, needed_among, Planner }
import ./programme { Programme }
import ./safety { can_take, gains_no_combination, has_met_needs_of, is_fitted }
import ./sequence { are_in_force, have_own_numbers, position_of, repeat_nothing, Step }
import ./urgency { is_by_do_by, is_sooner }
import ./waits { is_do_by, waits_on }
import ./work { may_be_done }

// ## What's proved

// The `listed` jobs can be recorded from the top, and leave the parts that the plan's own `ready`
// would.
pub spec fn can_be_worked(
  listed: [Job],
  ready: [Job],
  programme: Programme,
  gearbox: Gearbox,
) -> Bool {
  steps = programme.steps
  can_record(numbers_of(listed), programme, gearbox) and every part: Part {
    is_fitted_after(steps, numbers_of(listed), listed.size, gearbox, part)
      == is_fitted_after(steps, numbers_of(ready), ready.size, gearbox, part)
  }
}

spec fn numbers_of(jobs: [Job]) -> [Number] { jobs.map(job => job.number) }

// The first bulletin's work is accepted, has its prerequisites and creates no forbidden
// combination. After that, the rest can be recorded in the same way.
spec fn can_record(list: [Number], programme: Programme, gearbox: Gearbox) -> Bool {
  first = list.first() else return true
  at = position_of(programme.steps, first)
  may_be_done(programme, at, gearbox, first)
    and has_met_needs_of(programme.steps[at], programme.steps, gearbox)
    and every now: Gearbox {
      if shows_work(gearbox, programme.steps[at].bulletin, now) {
        gains_no_combination(programme.forbidden, gearbox, now)
          and can_record(list[1..], programme, now)
      }
    }
}

// The part is in the gearbox once it has had the first `count` bulletins on the list.
spec fn is_fitted_after(
  steps: [Step],
  list: [Number],
  count: Int,
  gearbox: Gearbox,
  part: Part,
) -> Bool {
  if count <= 0 or count > list.size { return gearbox.parts.has(part) }
  was_fitted = is_fitted_after(steps, list, count - 1, gearbox, part)
  last = steps.get(position_of(steps, list[count - 1])) else return was_fitted
  last.bulletin.fits.has(part) or (was_fitted and not last.bulletin.removes.has(part))
}

pub proof fn either_order_can_be_worked(
  listed: [Job],
  ready: [Job],
  planner: Planner,
  gearbox: Gearbox,
  today: Date,
) {
  require all_keep_stored_rules(planner.published)
  require listed == ready or is_by_do_by(listed, ready)
  require every job in ready { is_true_job(job, planner.programme, gearbox, today) }
  require any count in 0..=planner.programme.steps.size {
    are_ready(ready, planner.programme, count, gearbox)
  }

  claim can_be_worked(listed, ready, planner.programme, gearbox)

  programme = planner.programme

  // A list has numbers and a programme has positions, so each number has to name just one step.
  sequence.steps_have_own_numbers(planner.published, programme.steps)
  prove every count in 0..=programme.steps.size {
    if are_ready(ready, programme, count, gearbox) {
      can_be_worked(listed, ready, programme, gearbox)
    }
  } by {
    either_order_is_valid(listed, ready, programme, count, gearbox, today)
    each_job_is_accepted(numbers_of(listed), planner.published, programme, count, gearbox)
    ends_as_planned(numbers_of(listed), programme, count, gearbox)
    ends_as_planned(numbers_of(ready), programme, count, gearbox)
  }
}

// The gearbox can take the first `count` steps, and `ready` has those of them that it needs.
spec fn are_ready(ready: [Job], programme: Programme, count: Int, gearbox: Gearbox) -> Bool {
  0 <= count <= programme.steps.size
    and entries_of(ready) == needed_among(programme.steps[..count], gearbox)
    and every at in 0..count { can_take(programme.steps, at, programme.forbidden, gearbox) }
}

// ## 1. Either order keeps every wait

// The list has just those of the first `count` steps that the gearbox needs.
spec fn lists_what_is_due(list: [Number], steps: [Step], count: Int, gearbox: Gearbox) -> Bool {
  0 <= count <= steps.size
    and (every number in list {
      0 <= position_of(steps, number) < count
        and still_needs(gearbox, steps[position_of(steps, number)].bulletin)
    })
    and every at in 0..count {
      if still_needs(gearbox, steps[at].bulletin) { list.has(steps[at].bulletin.number) }
    }
}

// None is listed twice, or above one that it must wait for.
spec fn keeps_waits(list: [Number], programme: Programme, gearbox: Gearbox) -> Bool {
  steps = programme.steps
  every lower in 0..list.size {
    every upper in 0..lower {
      list[upper] != list[lower]
        and not waits_on(
          programme,
          gearbox,
          position_of(steps, list[upper]),
          position_of(steps, list[lower]),
        )
    }
  }
}

// The list has just the jobs that are ready, in an order that keeps every wait.
spec fn is_valid_order(list: [Number], programme: Programme, count: Int, gearbox: Gearbox) -> Bool {
  have_own_numbers(programme.steps)
    and lists_what_is_due(list, programme.steps, count, gearbox)
    and keeps_waits(list, programme, gearbox)
}

proof fn either_order_is_valid(
  listed: [Job],
  ready: [Job],
  programme: Programme,
  count: Int,
  gearbox: Gearbox,
  today: Date,
) {
  require have_own_numbers(programme.steps), are_ready(ready, programme, count, gearbox)
  require listed == ready or is_by_do_by(listed, ready)
  require every job in ready { is_true_job(job, programme, gearbox, today) }
  claim is_valid_order(numbers_of(ready), programme, count, gearbox)
  claim is_valid_order(numbers_of(listed), programme, count, gearbox)

  ready_is_in_plan_order(ready, programme.steps, count, gearbox)
  if listed != ready {
    do_by_keeps_waits(listed, ready, programme, gearbox, today)
    prove every job in ready { listed.has(job) }
    prove every job in listed { ready.has(job) }
  }
}

spec fn are_in_plan_order(jobs: [Job], steps: [Step]) -> Bool {
  every lower in 0..jobs.size {
    every upper in 0..lower {
      position_of(steps, jobs[upper].number) < position_of(steps, jobs[lower].number)
    }
  }
}

proof fn ready_is_in_plan_order(ready: [Job], steps: [Step], count: Int, gearbox: Gearbox) {
  require have_own_numbers(steps), 0 <= count <= steps.size
  require entries_of(ready) == needed_among(steps[..count], gearbox)
  claim lists_what_is_due(numbers_of(ready), steps, count, gearbox)
    and are_in_plan_order(ready, steps)

  if count > 0 {
    rest = if still_needs(gearbox, steps[count - 1].bulletin) {
      ready[..ready.size - 1]
    } else {
      ready
    }

    ready_is_in_plan_order(rest, steps, count - 1, gearbox)
  }
}

proof fn do_by_keeps_waits(
  listed: [Job],
  ready: [Job],
  programme: Programme,
  gearbox: Gearbox,
  today: Date,
) {
  require have_own_numbers(programme.steps), are_in_plan_order(ready, programme.steps)
  require every job in ready { is_true_job(job, programme, gearbox, today) }
  require is_by_do_by(listed, ready)
  claim keeps_waits(numbers_of(listed), programme, gearbox)

  steps = programme.steps
  prove every job in listed {
    is_do_by(job.do_by, programme, gearbox, position_of(steps, job.number))
  }

  prove every lower in 0..listed.size {
    every upper in 0..lower {
      listed[upper].number != listed[lower].number
        and not waits_on(
          programme,
          gearbox,
          position_of(steps, listed[upper].number),
          position_of(steps, listed[lower].number),
        )
    }
  } by {
    (above, below) = (listed[upper], listed[lower])
    (later, earlier) = (position_of(steps, above.number), position_of(steps, below.number))

    // A job's `do_by` is no later than that of any which waits for it, and ties keep the plan's
    // order.
    prove if waits_on(programme, gearbox, later, earlier) {
      not is_sooner(above.do_by, below.do_by)
    }

    prove is_sooner(above.do_by, below.do_by) or later < earlier
  }
}

// ## 2. A list that keeps every wait can be recorded

proof fn each_job_is_accepted(
  list: [Number],
  published: [Bulletin],
  programme: Programme,
  count: Int,
  gearbox: Gearbox,
) {
  require all_keep_stored_rules(published)
  require are_in_force(programme.steps, published), repeat_nothing(programme.steps, published)
  require is_valid_order(list, programme, count, gearbox)
  require every at in 0..count { can_take(programme.steps, at, programme.forbidden, gearbox) }
  claim can_record(list, programme, gearbox)
  decreases list.size

  if list.size > 0 {
    steps = programme.steps
    at = position_of(steps, list[0])
    top_waits_for_none(list, programme, count, gearbox)
    prove every now: Gearbox {
      if shows_work(gearbox, steps[at].bulletin, now) {
        gains_no_combination(programme.forbidden, gearbox, now)
          and can_record(list[1..], programme, now)
      }
    } by {
      work_gains_no_combination(programme, at, gearbox, now)
      early_work.leaves_the_plan_intact(published, programme, at, gearbox, now)
      each_job_is_accepted(list[1..], published, programme, count, now)
    }
  }
}

proof fn top_waits_for_none(list: [Number], programme: Programme, count: Int, gearbox: Gearbox) {
  require is_valid_order(list, programme, count, gearbox), list.size > 0
  claim every earlier: Int {
    not waits_on(programme, gearbox, position_of(programme.steps, list[0]), earlier)
  }
}

// No step that it passes touches a combination that it does, so it fares as in the plan's order.
proof fn work_gains_no_combination(programme: Programme, at: Int, was: Gearbox, now: Gearbox) {
  require 0 <= at < programme.steps.size
  require may_be_done(programme, at, was, programme.steps[at].bulletin.number)
  require shows_work(was, programme.steps[at].bulletin, now)
  claim gains_no_combination(programme.forbidden, was, now)

  safety.parts_are_unchanged(programme.steps, at, was)
}

// ## 3. A list that keeps every wait leaves the planned parts

proof fn ends_as_planned(list: [Number], programme: Programme, count: Int, gearbox: Gearbox) {
  require is_valid_order(list, programme, count, gearbox)
  claim every part: Part {
    is_fitted_after(programme.steps, list, list.size, gearbox, part)
      == is_fitted(programme.steps, count, gearbox, part)
  } by {
    part_is_as_planned(list, programme, count, gearbox, list.size, count, part)
  }
}

spec fn job_names_part(steps: [Step], number: Number, part: Part) -> Bool {
  steps.get(position_of(steps, number)) is some(step) and names_part(step.bulletin, part)
}

// The last bulletin to name a part settles whether it's fitted. That's the same one in the list's
// first `turn` as in the plan's first `at`.
proof fn part_is_as_planned(
  list: [Number],
  programme: Programme,
  count: Int,
  gearbox: Gearbox,
  turn: Int,
  at: Int,
  part: Part,
) {
  require is_valid_order(list, programme, count, gearbox), 0 <= turn <= list.size, 0 <= at <= count
  require every other, number in list {
    if job_names_part(programme.steps, number, part) {
      (other < turn) == (position_of(programme.steps, number) < at)
    }
  }

  claim is_fitted_after(programme.steps, list, turn, gearbox, part)
    == is_fitted(programme.steps, at, gearbox, part)
  decreases turn + at

  steps = programme.steps
  if turn > 0 and not job_names_part(steps, list[turn - 1], part) {
    part_is_as_planned(list, programme, count, gearbox, turn - 1, at, part)
  } else if at > 0 {
    last = steps[at - 1].bulletin
    if still_needs(gearbox, last) and names_part(last, part) {
      // Those that name the part keep their order, so it's the last on the list too.
      if list.find(last.number) is some(other) { prove other == turn - 1 }
    } else {
      part_is_as_planned(list, programme, count, gearbox, turn, at - 1, part)
    }
  }
}
