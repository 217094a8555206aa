// Lists a plan's `ready` jobs with the most urgent at the top.
import time { Date }
import ./bulletin { Gearbox, Number }
import ./plans { Job, Plan, Planner }
import ./programme { Programme }
import ./rehearsal { Rehearsal }
import ./waits { day_of }

pub type Order = plan | deadline

// Makes one request's plans. Only those that go by deadline need a Rehearsal.
pub type Lister { pub readonly planner: Planner, rehearsal: Rehearsal? }
  claim if @rehearsal is some(rehearsal) { rehearsal.is_for(@planner.programme) }

pub fn Lister.new(take planner: Planner, order: Order) -> Lister {
  rehearsal = if order is :deadline { some(Rehearsal(planner.programme)) } else { none }
  Lister { planner, rehearsal }
}

pub fn Lister.plan_for(self, gearbox: Gearbox, today: Date) -> Plan {
  var plan = @planner.plan_for(gearbox, today)
  if @rehearsal is some(rehearsal) {
    plan.ready = by_deadline(plan.ready, rehearsal, @planner.programme, gearbox)
  }

  plan
}

// Mechanics work down the list, so it can't go by `comply_by` where that's unsafe. By `do_by`, no
// job passes one that it must wait for.
fn by_deadline(
  ready: [Job],
  rehearsal: Rehearsal,
  programme: Programme,
  gearbox: Gearbox,
) -> List<Job> {
  proved require rehearsal.is_for(programme)

  wanted = ready.sorted_by(job => day_of(job.comply_by))
  if rehearsal.allows(programme, wanted.map(job => job.number), gearbox) { return wanted }
  ready.sorted_by(job => day_of(job.do_by))
}
