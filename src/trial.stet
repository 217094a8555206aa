// Tries drafts on every recorded gearbox, as if they had been published.
import json { Json }
import ./bulletin { Bulletin, Number }
import ./code_index { CodeIndex, lists }
import ./combination { Combination }
import ./flaws { are_flawless_drafts_from, Flaw }
import ./fleet { Units }
import ./programme { is_first_problem, finds_nothing_to_remove, Problem, Programme }
import ./releases
import ./reversals { Reversal, reverse_nothing }
import ./safety { can_follow }
import ./sequence { Step }

pub type Verdict =
  | passed
  | flawed_draft(FlawedDraft)
  | circular_prerequisites
  | reverses_order(Reversal)
  | units_at_risk(AtRisk)

pub Verdict is Json { tag = :member("kind") }

pub data FlawedDraft { draft: Number, flaw: Flaw }
pub data AtRisk { units: List<Finding> }
pub data Finding { serial: Int, operator: Text, problem: Problem }

// Publishing needs only the verdict, and so doesn't pay for the rest.
pub type Detail = verdict_only | with_nothing_to_remove

// `nothing_to_remove` has a list of serials for each draft, in the drafts' order.
pub data Judgement { verdict: Verdict, nothing_to_remove: List<List<Int>> }

// `proposed` is the bulletins that are published, which is the first `published_count`, and then
// the drafts. With no drafts, this says how the fleet stands today.
pub fn judge(
  proposed: [Bulletin],
  published_count: Size,
  forbidden: [Combination],
  units: Units,
  detail: Detail = :verdict_only,
) -> Judgement {
  claim (result.verdict is :flawed_draft(_))
    == not are_flawless_drafts_from(proposed, published_count)

  claim (result.verdict is :passed)
    == (keep_publishing_rules_from(proposed, published_count)
      and is_safe(proposed, forbidden, units))

  claim if result.verdict is :units_at_risk(found) {
    sequence.arrange(proposed) is some(steps)
      and not all_can_follow(steps, forbidden, units)
      and name_those_at_risk(found.units, steps, forbidden, units)
  }

  claim if result.verdict is :reverses_order(reversal) {
    sequence.arrange(proposed[..published_count]) is some(before)
      and sequence.arrange(proposed) is some(after)
      and reversals.is_first(reversal, numbers_of(before), proposed[published_count..], after)
  }

  claim if result.verdict is :units_at_risk(_) { keeps_order(proposed, published_count) }
  claim if result.verdict is :circular_prerequisites { sequence.arrange(proposed) is none }

  claim result.nothing_to_remove.size == proposed.size - published_count
  claim every at, serials in result.nothing_to_remove {
    every serial: Int {
      serials.has(serial)
        == (detail is :with_nothing_to_remove
          and result.verdict is :passed | :units_at_risk(_)
          and sequence.arrange(proposed) is some(steps)
          and has_nothing_to_remove_on(
            serial,
            proposed[published_count + at].number,
            steps,
            forbidden,
            units,
          ))
    }
  }

  drafts = proposed[published_count..]
  for at in published_count..proposed.size {
    if flaws.find_flaw(proposed[..at], proposed[at]) is some(flaw) {
      return untried(drafts, :flawed_draft(FlawedDraft { draft: proposed[at].number, flaw }))
    }
  }

  // This comes first, so that two sets of steps are never in memory together.
  before = numbers_in_order(proposed[..published_count])
  steps = sequence.arrange(proposed) else return untried(drafts, :circular_prerequisites)
  if reversals.find_first(before, drafts, steps) is some(reversal) {
    return untried(drafts, :reverses_order(reversal))
  }

  numbers: Set<Number> = match detail {
    :verdict_only => Set()
    :with_nothing_to_remove => Set.of(drafts.map(draft => draft.number))
  }

  FleetRun { findings, nothing_to_remove } = try_on_all(Programme(steps, forbidden), units, numbers)
  Judgement {
    verdict: if findings.is_empty() { :passed } else { :units_at_risk(AtRisk { units: findings }) },
    nothing_to_remove: drafts.map(draft => nothing_to_remove.get(draft.number) else []),
  }
}

// The judgement on drafts that are refused before any unit is tried.
fn untried(drafts: [Bulletin], take verdict: Verdict) -> Judgement {
  Judgement { verdict, nothing_to_remove: List.filled(drafts.size, List<Int>()) }
}

fn numbers_in_order(published: [Bulletin]) -> List<Number> {
  claim sequence.arrange(published) is some(steps) and result == numbers_of(steps)

  steps = sequence.arrange(published) else panic("a trial lets no circle be published")
  steps.map(step => step.bulletin.number)
}

spec fn numbers_of(steps: [Step]) -> [Number] { steps.map(step => step.bulletin.number) }

// The drafts, from `first` on, have no flaw, and reverse none of the bulletins before them. Data
// from earlier releases may not keep these rules, as flaws.stet explains.
pub spec fn keep_publishing_rules_from(bulletins: [Bulletin], first: Int) -> Bool {
  are_flawless_drafts_from(bulletins, first) and keeps_order(bulletins, first)
}

// No list in code is longer than this, but one in a claim may be. A spec function has to rule that
// out before it calls code, such as `arrange`.
const max_list_size = 1 << 48

spec fn keeps_order(bulletins: [Bulletin], first: Int) -> Bool {
  0 <= first <= bulletins.size <= max_list_size
    and sequence.arrange(bulletins[..first]) is some(before)
    and sequence.arrange(bulletins) is some(after)
    and reverse_nothing(numbers_of(before), bulletins[first..], after)
}

// The bulletins can be put in order, and every unit can follow them.
pub spec fn is_safe(bulletins: [Bulletin], forbidden: [Combination], units: Units) -> Bool {
  bulletins.size <= max_list_size
    and sequence.arrange(bulletins) is some(steps)
    and all_can_follow(steps, forbidden, units)
}

spec fn all_can_follow(steps: [Step], forbidden: [Combination], units: Units) -> Bool {
  every serial: Int {
    if units.row(serial) is some(unit) { can_follow(steps, forbidden, unit.gearbox) }
  }
}

pub proof fn equal_fleets_are_as_safe(
  bulletins: [Bulletin],
  forbidden: [Combination],
  units: Units,
  others: Units,
) {
  require is_safe(bulletins, forbidden, units)
  require every serial: Int { units.row(serial) == others.row(serial) }
  claim is_safe(bulletins, forbidden, others)

  if sequence.arrange(bulletins) is some(steps) {
    prove every serial: Int {
      if others.row(serial) is some(other) { can_follow(steps, forbidden, other.gearbox) }
    } by {
      if units.row(serial) is some(unit) and others.row(serial) is some(other) {
        safety.equal_gearboxes_fare_alike(steps, forbidden, unit.gearbox, other.gearbox)
      }
    }
  }
}

// Each unit that can't follow the steps has a finding, and each finding is true of some unit.
spec fn name_those_at_risk(
  findings: [Finding],
  steps: [Step],
  forbidden: [Combination],
  units: Units,
) -> Bool {
  (every serial: Int {
    if units.row(serial) is some(unit) and not can_follow(steps, forbidden, unit.gearbox) {
      any finding in findings { finding.serial == unit.gearbox.serial }
    }
  }) and every finding in findings { is_true_finding(finding, steps, forbidden, units) }
}

spec fn is_true_finding(
  finding: Finding,
  steps: [Step],
  forbidden: [Combination],
  units: Units,
) -> Bool {
  any serial: Int {
    units.row(serial) is some(unit)
      and finding.serial == unit.gearbox.serial
      and finding.operator == unit.operator
      and is_first_problem(finding.problem, steps, forbidden, unit.gearbox)
  }
}

// There's a unit with that serial, where that bulletin would be ready but find nothing to remove.
spec fn has_nothing_to_remove_on(
  serial: Int,
  number: Number,
  steps: [Step],
  forbidden: [Combination],
  units: Units,
) -> Bool {
  any key: Int {
    units.row(key) is some(unit)
      and unit.gearbox.serial == serial
      and finds_nothing_to_remove(steps, steps.size, forbidden, unit.gearbox, number)
  }
}

// `nothing_to_remove` has serials, by a draft's number.
data FleetRun { findings: List<Finding>, nothing_to_remove: CodeIndex }

fn try_on_all(programme: Programme, units: Units, drafts: Set<Number>) -> FleetRun {
  claim result.findings.is_empty() == all_can_follow(programme.steps, programme.forbidden, units)
  claim name_those_at_risk(result.findings, programme.steps, programme.forbidden, units)
  claim every number: Number, serial: Int {
    lists(result.nothing_to_remove, number, serial)
      == (drafts.has(number)
        and has_nothing_to_remove_on(serial, number, programme.steps, programme.forbidden, units))
  }

  var findings = List<Finding>(), nothing_to_remove = CodeIndex()
  for row in units.all() {
    invariant findings.is_empty() == every serial: Int {
      if units.row(serial) is some(tried) and not _rest.rows_left().has(serial) {
        can_follow(programme.steps, programme.forbidden, tried.gearbox)
      }
    }

    invariant every serial: Int {
      if units.row(serial) is some(tried) and not _rest.rows_left().has(serial) {
        can_follow(programme.steps, programme.forbidden, tried.gearbox)
          or any finding in findings { finding.serial == tried.gearbox.serial }
      }
    }

    invariant every finding in findings {
      is_true_finding(finding, programme.steps, programme.forbidden, units)
    }

    invariant every number: Number, serial: Int {
      lists(nothing_to_remove, number, serial)
        == (drafts.has(number) and any key: Int {
          not _rest.rows_left().has(key)
            and units.row(key) is some(tried)
            and tried.gearbox.serial == serial
            and finds_nothing_to_remove(
              programme.steps, programme.steps.size, programme.forbidden, tried.gearbox, number,
            )
        })
    }

    unit = row.value()
    run = programme.try_on(unit.gearbox, drafts)
    if run.stop is some(stop) {
      findings.push(Finding {
        serial: unit.gearbox.serial,
        operator: unit.operator,
        problem: stop.problem,
      })
    }

    code_index.add(edit nothing_to_remove, run.nothing_to_remove, unit.gearbox.serial)
  }

  FleetRun { findings, nothing_to_remove }
}

// The recorded serials that a draft would ask for work on, credit or release, for a chief engineer
// to look over.
pub data Effect is Json {
  due_on: List<Int> = [],
  credited: List<Int> = [],
  released: List<Int> = [],
}

// Returns one for each draft. `proposed` and `published_count` are as for `judge`.
pub fn effects_of(proposed: [Bulletin], published_count: Size, units: Units) -> List<Effect> {
  var effects = List<Effect>()
  for at in published_count..proposed.size {
    effects.push(effect_of(proposed[..at], proposed[at], units))
  }

  effects
}

// `earlier` is the published bulletins, and any drafts that go before this one.
fn effect_of(earlier: [Bulletin], draft: Bulletin, units: Units) -> Effect {
  var effect = Effect {}
  for row in units.all() {
    gearbox = row.value().gearbox
    if draft.is_due_on(gearbox) {
      effect.due_on.push(gearbox.serial)
    } else if draft.is_credited_to(gearbox) {
      effect.credited.push(gearbox.serial)
    } else if draft.release_of(gearbox) is not none
        and releases.was_covered_before(earlier, draft, gearbox) {
      effect.released.push(gearbox.serial)
    }
  }

  effect
}
