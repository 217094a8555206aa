// Runs random histories of a small fleet through the program's functions, and compares each verdict
// and plan with the model's.
import json
import random
import ./bulletin { Bulletin, Credit }
import ./combination { Combination }
import ./flaws
import ./model { all_serials, fleet_size }
import ./model_checks {
  check_effect, check_from_the_top, check_plan, check_urgent_plan, check_verdict, check_work,
}
import ./model_inputs {
  any_combination, any_deadline, any_drafts, any_gearbox, any_long_history, any_merged_history,
  any_ranges, some_of,
}
import ./plans { Plan, Planner }
import ./samples { table_of, today }
import ./trial { Verdict }
import ./urgency

// What a history came across, to show that the inputs aren't too tame.
data Seen {
  verdicts: List<Verdict> = [],
  plans: List<Plan> = [],
  passed_together: Int = 0,
  with_nothing_to_remove: Int = 0,
}

// Earlier releases published such drafts, and later trials and plans have to work on top of them.
fn could_be_in_old_data(verdict: Verdict, history: [Bulletin], drafts: [Bulletin]) -> Bool {
  if verdict is :reverses_order(_) { return true }
  verdict is :flawed_draft(found)
    and found.flaw is :partial_credit(_) | :drops_parts(_)
    and drafts.size == 1
    and not model.depends_on_itself(history + drafts, drafts[0], [])
}

fn run_history(seed: u64, edit seen: Seen) {
  var rng = random.new(seed), history = List<Bulletin>(), forbidden = List<Combination>()
  var fleet = List.filled_by(fleet_size, serial => any_gearbox(edit rng, serial, []))
  for _ in 0..25 {
    if rng.chance(0.2) {
      forbidden = some_of(edit rng, forbidden, 2) + [any_combination(edit rng)]
    }

    (drafts, units) = (any_drafts(edit rng, history), table_of(fleet))
    judgement =
      trial.judge(history + drafts, history.size, forbidden, units, :with_nothing_to_remove)
    verdict = judgement.verdict
    check_verdict(verdict, history, drafts, forbidden, fleet)
    effects = trial.effects_of(history + drafts, history.size, units)
    for at, draft in drafts {
      check_effect(effects[at], history + drafts[..at], draft, fleet)
      expected = model.nothing_to_remove(verdict, history + drafts, forbidden, fleet, draft)
      expect judgement.nothing_to_remove[at] == expected
      if not expected.is_empty() { seen.with_nothing_to_remove += 1 }
    }

    if verdict is :passed {
      history.extend(drafts)
      if drafts.size > 1 { seen.passed_together += 1 }
    } else if could_be_in_old_data(verdict, history, drafts) and rng.chance(0.5) {
      history.extend(drafts)
    }

    seen.verdicts.push(verdict)

    planner = Planner(history, forbidden)
    for edit gearbox in fleet {
      plan = planner.plan_for(gearbox, today)
      check_plan(plan, history, forbidden, gearbox)
      urgent = urgency.plan_for(planner, gearbox, :deadline, today)
      check_urgent_plan(urgent, plan, history, forbidden, gearbox)
      check_work(planner, history, forbidden, gearbox)
      for each in [plan, urgent] {
        check_from_the_top(each.ready, planner, history, forbidden, gearbox)
      }

      seen.plans.push(plan)
      if rng.chance(0.4) {
        gearbox = rng.choice(model.stages(history, forbidden, gearbox)) else panic("no stage")
      } else if rng.chance(0.1) {
        gearbox = any_gearbox(edit rng, gearbox.serial, history)
      }
    }
  }
}

test "verdicts, plans and work agree with the model" (seed: u64) {
  set_time_limit(2m)
  var seen = Seen {}
  run_history(seed, edit seen)
}

test "the random histories reach every kind of verdict and plan" {
  var seen = Seen {}
  for seed in 0..30 { run_history(u64(seed), edit seen) }
  expect seen.verdicts.count(each => each is :passed) > 150 and seen.passed_together > 30
  expect seen.with_nothing_to_remove > 100
  expect seen.plans.count(plan => not plan.credited.is_empty()) > 100
  expect seen.plans.count(plan => plan.released.size > 1) > 30
  expect seen.plans.count(plan => not plan.held.is_empty()) > 30
  expect seen.plans.count(plan => plan.ready.count(job => job.waits_for is none) > 1) > 100
  jobs = seen.plans.flat_map(plan => plan.ready + plan.held)
  expect jobs.count(job => job.do_by != job.comply_by) > 100
    and jobs.count(job => job.overdue) > 100
  for kind in [
    "number_taken",
    "unknown_bulletin",
    "already_replaced",
    "credits_unrelated_work",
    "releases_what_it_covers",
    "drops_serials",
    "drops_deadline",
    "partial_credit",
    "drops_parts",
    "circular_prerequisites",
    "reverses_order",
    "unmet_prerequisite",
    "would_create_forbidden",
    "left_with_forbidden",
  ] {
    expect json.encode(seen.verdicts).contains(kind)
  }
}

// A history's plans are mostly short, and seldom have an order that creates a combination.
test "long plans by deadline agree with the model" {
  var rng = random.new(1), reordered = 0, brought_up = 0
  for _ in 0..1_200 {
    var history = any_long_history(edit rng, most_removed: 3)
    for edit bulletin in history {
      bulletin.serials = samples.serials(1, 100)
      if rng.chance(0.7) { bulletin.comply_by = any_deadline(edit rng) }
    }

    forbidden = List.filled_by(rng.below(4), _ => any_combination(edit rng))
    (planner, gearbox) = (Planner(history, forbidden), any_gearbox(edit rng, 1, history))
    (plan, urgent) =
      (planner.plan_for(gearbox, today), urgency.plan_for(planner, gearbox, :deadline, today))
    check_plan(plan, history, forbidden, gearbox)
    check_urgent_plan(urgent, plan, history, forbidden, gearbox)
    check_from_the_top(urgent.ready, planner, history, forbidden, gearbox)

    if urgent.ready != plan.ready { reordered += 1 }
    if urgent.ready != model.earliest_first(plan.ready, job => job.comply_by) { brought_up += 1 }
  }

  expect reordered > 100 and brought_up > 100
}

// A history seldom has several reversals to choose from.
test "revisions and merges of long histories are judged as the model says" {
  var rng = random.new(1), refused = 0, passed = 0
  for _ in 0..1_000 {
    history = any_long_history(edit rng)
    var drafts = List<Bulletin>()
    for n in 0..1 + rng.below(3) {
      drafts.push(
        samples.revision(
          "R{n}",
          rng.sample(model.in_force(history + drafts), 1 + rng.below(2)),
          requires: some_of(edit rng, history, 1).map(each => each.number),
        )
      )
    }

    verdict = trial.judge(history + drafts, history.size, [], table_of([])).verdict
    check_verdict(verdict, history, drafts, [], [])
    if verdict is :reverses_order(_) { refused += 1 }
    if verdict is :passed { passed += 1 }
  }

  expect refused > 100 and passed > 100
}

// This is about the harm, whatever the rule about reversals says.
test "a revision that only waits for an inspection leaves each gearbox the same parts" (seed: u64) {
  var rng = random.new(seed)
  inspection = samples.sample("INSPECTION")
  history =
    any_long_history(edit rng) + [Bulletin { ..inspection, serials: samples.serials(0, 100) }]
  for revised in history {
    draft = samples.revision("R", [revised], requires: revised.requires + [inspection.number])
    if trial.judge(history + [draft], history.size, [], table_of([])).verdict is not :passed {
      continue
    }

    for serial in all_serials {
      gearbox = any_gearbox(edit rng, serial, [])
      expect model.final_parts(history + [draft], gearbox) == model.final_parts(history, gearbox)
    }
  }
}

test "credits after many merges are judged as the model says, and let no gearbox off any work" {
  var rng = random.new(1), refused = 0, let_off = 0
  for _ in 0..2_000 {
    var history = any_merged_history(edit rng)
    var draft = history.pop() else panic("it has a revision")
    own = model.earlier_revisions(history, draft)
    draft.credits = List.filled_by(1 + rng.below(2), _ => Credit {
      work: rng.sample(own, 1 + rng.below(own.size)).map(each => each.number),
      serials: if rng.chance(0.5) { any_ranges(edit rng) } else { none },
    })

    flaw = flaws.find_flaw(history, draft)
    if flaw is none {
      // This is about the harm: whoever is credited has had each original that covered them, or a
      // revision of it.
      for credit in draft.credits {
        for serial in all_serials {
          gearbox = samples.gearbox(serial, done: credit.work)
          if not model.is_credited(draft, gearbox) { continue }
          let_off += 1
          done = own.filter(each => gearbox.done.has(each.number))
          skipped = own.filter(each => {
            each.replaces.is_empty()
              and model.includes(each.serials, serial)
              and not done.any(work => model.is_same_work(history, work, each))
          })

          expect skipped.map(each => each.number) == []
        }
      }
    } else {
      refused += 1
    }

    expect flaw == model.flaws_of(history, draft).first()
  }

  expect refused > 300 and let_off > 300
}
