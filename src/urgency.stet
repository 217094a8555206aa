// Lists a plan's `ready` jobs with the most urgent at the top.
import time { Date }
import ./bulletin { Gearbox, Number }
import ./plans { Job, Plan, Planner }
import ./programme { Programme }
import ./waits { day_of }

pub type Order = plan | deadline

pub fn plan_in(order: Order, planner: Planner, gearbox: Gearbox, today: Date) -> Plan {
  var plan = planner.plan_for(gearbox, today)
  if order is :deadline {
    plan.ready = by_deadline(plan.ready, planner.programme, gearbox)
  }

  plan
}

// Mechanics work down the list, so it can't go by `comply_by` where that's unsafe. By `do_by`, no
// job passes one that it must wait for.
fn by_deadline(ready: [Job], programme: Programme, gearbox: Gearbox) -> List<Job> {
  wanted = ready.sorted_by(job => day_of(job.comply_by))
  if programme.allows(wanted.map(job => job.number), gearbox) { return wanted }
  ready.sorted_by(job => day_of(job.do_by))
}
