// Lists a plan's `ready` jobs with the most urgent at the top.
import time { Date }
import ./bulletin { Gearbox }
import ./flaws { all_keep_stored_rules }
import ./from_the_top { can_be_worked }
import ./plans { Job, Plan, Planner }
import ./waits { day_of }

pub type Order = plan | deadline

// Mechanics work down the list, so it goes by `do_by` and not `comply_by`. That way no job passes
// one that it must wait for. from_the_top.stet proves that either order can be worked.
pub fn plan_for(planner: Planner, gearbox: Gearbox, order: Order, today: Date) -> Plan {
  spec usual = planner.plan_for(gearbox, today)
  claim identical(result, Plan { ..usual, ready: result.ready })
  claim is_permutation(result.ready, usual.ready)
  claim if order is :plan {
    identical(result, usual)
  } else {
    is_by_do_by(result.ready, usual.ready)
  }

  claim if all_keep_stored_rules(planner.published) {
    can_be_worked(result.ready, usual.ready, planner.programme, gearbox)
  } by {
    from_the_top.either_order_can_be_worked(result.ready, usual.ready, planner, gearbox, today)
  }

  var plan = planner.plan_for(gearbox, today)
  if order is :deadline { plan.ready = by_do_by(plan.ready) }
  plan
}

fn by_do_by(ready: [Job]) -> List<Job> {
  claim is_permutation(result, ready) and is_by_do_by(result, ready)

  ready.sorted_by(job => day_of(job.do_by))
}

// The earliest date is first, those with none are last, and ties keep their order in `ready`.
pub spec fn is_by_do_by(listed: [Job], ready: [Job]) -> Bool {
  listed.sorted((a, b) => is_sooner(a.do_by, b.do_by))
    and keeps_ties(listed, ready, (a, b) => is_sooner(a.do_by, b.do_by))
}

pub spec fn is_sooner(one: Date?, other: Date?) -> Bool {
  one is some(date) and if other is some(later) { date < later }
}
