// Lists a plan's `ready` jobs with the most urgent at the top.
import time { Date }
import ./bulletin { Gearbox, Number }
import ./plans { Job, Plan, Planner }
import ./programme { Programme }
import ./rehearsal { Rehearsal }
import ./safety { can_work_down }
import ./waits { day_of }

pub type Order = plan | deadline

// Makes one request's plans. Only those that go by deadline need a Rehearsal.
pub type Lister { pub readonly planner: Planner, rehearsal: Rehearsal? }
  claim if @rehearsal is some(rehearsal) { rehearsal.is_for(@planner.programme) }

pub spec fn Lister.order(self) -> Order {
  if @rehearsal is none { :plan } else { :deadline }
}

pub fn Lister.new(take planner: Planner, order: Order) -> Lister {
  claim identical(result.planner, planner) and result.order() == order

  rehearsal = if order is :deadline { some(Rehearsal(planner.programme)) } else { none }
  Lister { planner, rehearsal }
}

pub fn Lister.plan_for(self, gearbox: Gearbox, today: Date) -> Plan {
  spec usual = @planner.plan_for(gearbox, today)
  claim identical(result, Plan { ..usual, ready: result.ready })
  claim is_permutation(result.ready, usual.ready)
  claim if @order() is :plan {
    identical(result, usual)
  } else {
    is_by_deadline(result.ready, usual.ready, @planner.programme, gearbox)
  }

  var plan = @planner.plan_for(gearbox, today)
  if @rehearsal is some(rehearsal) {
    plan.ready = by_deadline(plan.ready, rehearsal, @planner.programme, gearbox)
  }

  plan
}

// Mechanics work down the list, so it can't go by `comply_by` where that's unsafe. By `do_by`, no
// job passes one that it must wait for.
fn by_deadline(
  ready: [Job],
  rehearsal: Rehearsal,
  programme: Programme,
  gearbox: Gearbox,
) -> List<Job> {
  proved require rehearsal.is_for(programme)
  claim is_permutation(result, ready) and is_by_deadline(result, ready, programme, gearbox)

  wanted = ready.sorted_by(job => day_of(job.comply_by))
  prove is_in_order(wanted, ready, job => job.comply_by)
  if rehearsal.allows(programme, wanted.map(job => job.number), gearbox) { return wanted }
  safe = ready.sorted_by(job => day_of(job.do_by))
  prove is_in_order(safe, ready, job => job.do_by)
  safe
}

// `listed` is `ready` in order of `comply_by` if that can be worked down, and otherwise of `do_by`.
spec fn is_by_deadline(
  listed: [Job],
  ready: [Job],
  programme: Programme,
  gearbox: Gearbox,
) -> Bool {
  any wanted: List<Job> {
    is_in_order(wanted, ready, job => job.comply_by)
      and if is_safe(wanted, programme, gearbox) {
        listed == wanted
      } else {
        is_in_order(listed, ready, job => job.do_by)
      }
  }
}

// The earliest date is first, those with none are last, and ties keep their order in `ready`.
spec fn is_in_order(listed: [Job], ready: [Job], date_of: fn(Job) -> Date?) -> Bool {
  listed.sorted((a, b) => is_sooner(date_of(a), date_of(b)))
    and keeps_ties(listed, ready, (a, b) => is_sooner(date_of(a), date_of(b)))
}

spec fn is_sooner(one: Date?, other: Date?) -> Bool {
  one is some(date) and if other is some(later) { date < later }
}

spec fn is_safe(listed: [Job], programme: Programme, gearbox: Gearbox) -> Bool {
  can_work_down(programme.steps, listed.map(job => job.number), programme.forbidden, gearbox)
}
