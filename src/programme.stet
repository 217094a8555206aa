// Tries the bulletins in force on one gearbox at a time.
import json { Json }
import ./bulletin { Bulletin, Gearbox, Number, Part, still_needs }
import ./code_index { CodeIndex, lists }
import ./combination { Combination }
import ./safety { can_follow, can_take, has_all_of, is_behind, is_fitted }
import ./sequence { Step }

// A step can only create a combination by fitting one of its parts. For each step, `risks` has the
// positions of those in `forbidden`, so that a trial of the whole fleet needn't look at the rest.
pub type Programme {
  pub readonly steps: List<Step>,
  pub readonly forbidden: List<Combination>,
  pub readonly risks: List<List<Int>>,
}
  claim @risks.size == @steps.size
    and every at, step in @steps { are_risks_of(@risks[at], step.bulletin, @forbidden) }

pub fn Programme.new(take steps: List<Step>, take forbidden: List<Combination>) -> Programme {
  claim result.steps == steps and result.forbidden == forbidden

  by_part = positions_by_part(forbidden)
  risks = steps.map(step => positions_with_any(step.bulletin.fits, by_part, forbidden.size))
  Programme { steps, forbidden, risks }
}

spec fn are_risks_of(risks: [Int], bulletin: Bulletin, forbidden: [Combination]) -> Bool {
  (every at in risks { 0 <= at < forbidden.size }) and every at, combination in forbidden {
    risks.has(at) or every part in combination.parts { not bulletin.fits.has(part) }
  }
}

pub fn positions_by_part(forbidden: [Combination]) -> CodeIndex {
  claim every part: Part, at: Int {
    lists(result, part, at) == (0 <= at < forbidden.size and forbidden[at].parts.has(part))
  }

  var by_part = CodeIndex()
  for at, combination in forbidden { code_index.add(edit by_part, combination.parts, at) }
  by_part
}

// Finds the combinations that have any of these parts, out of `total`. Each may come up once for
// every part, so a Set would be too slow.
pub fn positions_with_any(parts: [Part], by_part: CodeIndex, total: Size) -> List<Int> {
  claim every at: Int {
    result.has(at) == any part in parts { lists(by_part, part, at) }
  }

  var found = List<Int>(), is_found = List.filled(total, false)
  for count, each in parts {
    invariant every at, was_found in is_found { was_found == found.has(at) }

    positions = by_part.get(each) else continue
    for seen, position in positions {
      invariant every at: Int {
        found.has(at)
          == (positions[..seen].has(at) or any part in parts[..count] { lists(by_part, part, at) })
      }

      if not is_found[position] {
        is_found[position] = true
        found.push(position)
      }
    }
  }

  found.sorted()
}

pub type Problem =
  | unmet_prerequisite(Unmet)
  | would_create_forbidden(Clash)
  | left_with_forbidden(Combination)

pub Problem is Json { tag = :member("kind") }

pub data Unmet { bulletin: Number, requires: Number }
pub data Clash { bulletin: Number, combination: Combination }

// The gearbox can take the steps before `at`, which is all of them if the problem is how it ends.
pub data Stop { at: Size, problem: Problem }

// The gearbox can take each step until this very problem arises.
pub spec fn is_first_problem(
  problem: Problem,
  steps: [Step],
  forbidden: [Combination],
  gearbox: Gearbox,
) -> Bool {
  any at in 0..=steps.size {
    (every earlier in 0..at { can_take(steps, earlier, forbidden, gearbox) })
      and arises_at(problem, steps, at, forbidden, gearbox)
  }
}

spec fn arises_at(
  problem: Problem,
  steps: [Step],
  at: Int,
  forbidden: [Combination],
  gearbox: Gearbox,
) -> Bool {
  match problem {
    :unmet_prerequisite(Unmet { bulletin, requires }) => {
      is_due_at(steps, at, gearbox, bulletin)
        and steps[at].needs.has(requires)
        and not is_behind(steps, at, gearbox, requires)
    }
    :would_create_forbidden(Clash { bulletin, combination }) => {
      is_due_at(steps, at, gearbox, bulletin)
        and forbidden.has(combination)
        and not has_all_of(steps, at, gearbox, combination)
        and has_all_of(steps, at + 1, gearbox, combination)
    }
    :left_with_forbidden(combination) => {
      at == steps.size
        and forbidden.has(combination)
        and has_all_of(steps, at, gearbox, combination)
    }
  }
}

spec fn is_due_at(steps: [Step], at: Int, gearbox: Gearbox, number: Number) -> Bool {
  steps.get(at) is some(step)
    and step.bulletin.number == number
    and still_needs(gearbox, step.bulletin)
}

// That bulletin is one of the first `count` steps, and would be ready on the gearbox. It removes
// parts, and none of them would be there by its turn.
pub spec fn finds_nothing_to_remove(
  steps: [Step],
  count: Int,
  forbidden: [Combination],
  gearbox: Gearbox,
  number: Number,
) -> Bool {
  any at in 0..min(count, steps.size) {
    is_due_at(steps, at, gearbox, number)
      and (every earlier in 0..=at { can_take(steps, earlier, forbidden, gearbox) })
      and steps[at].bulletin.removes.size > 0
      and every part in steps[at].bulletin.removes { not is_fitted(steps, at, gearbox, part) }
  }
}

// `stop` is the first thing that goes wrong, or none if nothing does.
spec fn is_stop(stop: Stop?, steps: [Step], forbidden: [Combination], gearbox: Gearbox) -> Bool {
  (stop is none) == can_follow(steps, forbidden, gearbox)
    and if stop is some(Stop { at, problem }) {
      at <= steps.size
        and (every earlier in 0..at { can_take(steps, earlier, forbidden, gearbox) })
        and (at == steps.size or not can_take(steps, at, forbidden, gearbox))
        and arises_at(problem, steps, at, forbidden, gearbox)
    }
}

// `stop` is the first thing that goes wrong. `nothing_to_remove` has the drafts that are ready, but
// find none of the parts that they remove.
pub data DryRun { stop: Stop?, nothing_to_remove: List<Number> }

// Follows the bulletins on paper. `drafts` says which of them are drafts, and a plan has none.
pub fn Programme.try_on(self, gearbox: Gearbox, drafts: Set<Number> = Set()) -> DryRun {
  claim is_stop(result.stop, @steps, @forbidden, gearbox)
  claim every number: Number {
    result.nothing_to_remove.has(number)
      == (drafts.has(number)
        and finds_nothing_to_remove(@steps, @steps.size, @forbidden, gearbox, number))
  }

  var parts = copy gearbox.parts, behind = Set<Number>(), nothing_to_remove = List<Number>()
  for at, Step { bulletin, needs } in @steps {
    // `parts` and `behind` are the gearbox after the steps so far, and each of those was safe.
    invariant every part: Part { parts.has(part) == is_fitted(@steps, at, gearbox, part) }
    invariant every number: Number { behind.has(number) == is_behind(@steps, at, gearbox, number) }
    invariant every earlier in 0..at { can_take(@steps, earlier, @forbidden, gearbox) }
    invariant every number: Number {
      nothing_to_remove.has(number)
        == (drafts.has(number) and finds_nothing_to_remove(@steps, at, @forbidden, gearbox, number))
    }

    if not bulletin.is_met_by(gearbox) {
      if not bulletin.covers(gearbox) { continue }
      if needs.first_where(need => not behind.has(need)) is some(requires) {
        unmet = Unmet { bulletin: bulletin.number, requires }
        return DryRun { stop: Stop { at, problem: :unmet_prerequisite(unmet) }, nothing_to_remove }
      }

      finds_nothing = drafts.has(bulletin.number) and bulletin.has_nothing_to_remove(parts)
      had = @risks[at].filter(risk => @forbidden[risk].is_among(parts))
      bulletin.swap_parts(edit parts)
      created =
        @risks[at].first_where(risk => @forbidden[risk].is_among(parts) and not had.has(risk))
      if created is some(risk) {
        combination = @forbidden[risk]
        prove has_all_of(@steps, at + 1, gearbox, combination)
        clash = Clash { bulletin: bulletin.number, combination }
        return DryRun {
          stop: Stop { at, problem: :would_create_forbidden(clash) },
          nothing_to_remove,
        }
      }

      prove can_take(@steps, at, @forbidden, gearbox)
      if finds_nothing { nothing_to_remove.push(bulletin.number) }
    }

    behind.add(bulletin.number)
  }

  left = @forbidden.first_where(combination => combination.is_among(parts))
    else return DryRun { stop: none, nothing_to_remove }
  DryRun { stop: Stop { at: @steps.size, problem: :left_with_forbidden(left) }, nothing_to_remove }
}
