// Each of these compares one kind of the program's answers with what the model says.
import ./bulletin { Bulletin, Gearbox, Number }
import ./combination { Combination }
import ./model
import ./plans { Job, Plan, Planner }
import ./releases { Notice }
import ./samples { operator_of }
import ./trial { Effect, Verdict }
import ./work

pub fn check_verdict(
  verdict: Verdict,
  history: [Bulletin],
  drafts: [Bulletin],
  forbidden: [Combination],
  fleet: [Gearbox],
) {
  for at, draft in drafts {
    possible = model.flaws_of(history + drafts[..at], draft)
    if not possible.is_empty() {
      expect verdict is :flawed_draft(found)
        and found.draft == draft.number
        and possible.has(found.flaw)
      return
    }
  }

  proposed = history + drafts
  if model.in_force(proposed).any(each => model.depends_on_itself(proposed, each, [])) {
    expect verdict is :circular_prerequisites
    return
  }

  if model.first_reversal(history, drafts) is some(reversal) {
    expect verdict == :reverses_order(reversal)
    return
  }

  at_risk = fleet.filter(each => not model.first_problems(proposed, forbidden, each).is_empty())
  found = if verdict is :units_at_risk(risk) { risk.units } else { [] }
  expect (verdict is :passed) == at_risk.is_empty()
  expect found.map(each => (each.serial, each.operator))
    == at_risk.map(each => (Int(each.serial), operator_of(each)))
  for at, gearbox in at_risk {
    expect model.first_problems(proposed, forbidden, gearbox).has(found[at].problem)
  }
}

pub fn check_effect(effect: Effect, history: [Bulletin], draft: Bulletin, fleet: [Gearbox]) {
  for gearbox in fleet {
    is_covered = model.includes(draft.serials, gearbox.serial)
    expect effect.due_on.has(gearbox.serial)
      == (is_covered and not model.is_settled(draft, gearbox))
    expect effect.credited.has(gearbox.serial) == model.is_credited(draft, gearbox)

    // A draft that releases a serial that it covers is refused, so that has no right answer.
    if not (is_covered and model.is_released(draft, gearbox.serial)) {
      expect effect.released.has(gearbox.serial)
        == (model.is_released(draft, gearbox.serial)
          and model.was_covered_before(history, draft, gearbox.serial))
    }
  }
}

pub fn check_plan(plan: Plan, history: [Bulletin], forbidden: [Combination], gearbox: Gearbox) {
  (jobs, due) = (plan.ready + plan.held, model.owed(history, gearbox))
  expect jobs == List.filled_by(due.size, at => Job {
    number: due[at].number,
    title: due[at].title,
    comply_by: due[at].comply_by,
    overdue: model.is_late(due[at]),
    waits_for: model.first_wait(history, forbidden, due, at),
    do_by: model.do_by(history, forbidden, due, at),
  })

  expect plan.ready.size == model.stages(history, forbidden, gearbox).size - 1
  expect plan.forbidden_now == model.clashes(forbidden, gearbox)

  possible = model.first_problems(history, forbidden, gearbox)
  expect if plan.problem is some(problem) { possible.has(problem) } else { possible.is_empty() }

  expect plan.credited.map(each => each.number).sorted()
    == model.in_force(history)
      .filter(each => model.is_credited(each, gearbox))
      .map(each => each.number)
      .sorted()

  expect plan.released == history.flat_map(each => {
    each.releases
      .filter(release => model.includes(release.serials, gearbox.serial))
      .filter(_ => model.was_covered_before(history, each, gearbox.serial))
      .filter(_ => not model.is_covered_later(history, each, gearbox.serial))
      .map(release => Notice { by: each.number, replaces: each.replaces, reason: release.reason })
  })

  // A gearbox that a bulletin once covered is still covered, or is told why it isn't.
  for earlier in history {
    latest = model.current(history, earlier.number)
    if model.includes(earlier.serials, gearbox.serial)
        and not model.includes(latest.serials, gearbox.serial) {
      expect plan.released.any(notice => model.current(history, notice.by) == latest)
    }
  }
}

// `urgent` is `plan` by deadline.
pub fn check_urgent_plan(
  urgent: Plan,
  plan: Plan,
  history: [Bulletin],
  forbidden: [Combination],
  gearbox: Gearbox,
) {
  expect urgent == Plan { ..plan, ready: model.earliest_first(plan.ready, job => job.do_by) }

  // It does no harm, whatever the rule about its order says.
  expect model.is_safe_from_the_top(history, forbidden, gearbox, urgent.ready)
}

// Each job is accepted in its turn, and the gearbox ends as it would by the plan's own order.
pub fn check_from_the_top(
  listed: [Job],
  planner: Planner,
  history: [Bulletin],
  forbidden: [Combination],
  gearbox: Gearbox,
) {
  var now = copy gearbox, refused = List<Number>()
  for job in listed {
    work.carry_out(planner, edit now, job.number) catch _ { refused.push(job.number) }
  }

  expect refused == []
  expect model.stages(history, forbidden, gearbox).last() == now
}

// The operator can really follow the plan, and along the way just the right work is accepted.
pub fn check_work(
  planner: Planner,
  history: [Bulletin],
  forbidden: [Combination],
  gearbox: Gearbox,
) {
  (due, reached) = (model.owed(history, gearbox), model.stages(history, forbidden, gearbox))
  (ready, last) = (due[..reached.size - 1], reached[reached.size - 1])
  for at, stage in reached {
    for chosen in history {
      var now = copy stage
      expected = model.refusal_of(history, forbidden, due[at..], ready.size - at, chosen)
      work.carry_out(planner, edit now, chosen.number) catch refusal {
        expect expected == refusal and now == stage
        continue
      }

      expect expected is none and now == model.after_work(stage, chosen)

      // It does no harm, whatever the rule about waiting says.
      expect model.obstacles(history, forbidden, stage, chosen) == []
      rest = model.stages(history, forbidden, now)
      expect model.owed(history, now)[..rest.size - 1] == ready[at..].filter(each => each != chosen)
      expect rest.last() == last
    }
  }
}
