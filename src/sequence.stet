// The one order in which every gearbox has the bulletins done.
import ./bulletin { Bulletin, Number }
import ./flaws { all_keep_stored_rules }
import ./revisions { is_retired, latest_of }

// A bulletin that's in force. `needs` has the latest revision of each of its prerequisites.
pub data Step { bulletin: Bulletin, needs: List<Number> }

// The steps are just the bulletins that nothing has replaced.
pub spec fn are_in_force(steps: [Step], published: [Bulletin]) -> Bool {
  (every step in steps { is_step_of(step, published) }) and every bulletin in published {
    is_retired(published, bulletin.number) or any step in steps { step.bulletin == bulletin }
  }
}

spec fn is_step_of(step: Step, published: [Bulletin]) -> Bool {
  published.has(step.bulletin)
    and not is_retired(published, step.bulletin.number)
    and step.needs == step.bulletin.requires.map(number => latest_of(published, number))
}

// No number is among the steps more often than it was published, which is once.
pub spec fn repeat_nothing(steps: [Step], published: [Bulletin]) -> Bool {
  every number: Number {
    times_in(steps, number) <= times_published(published, number)
  }
}

pub spec fn times_in(steps: [Step], number: Number) -> Int {
  steps.count(step => step.bulletin.number == number)
}

pub spec fn times_published(published: [Bulletin], number: Number) -> Int {
  published.count(bulletin => bulletin.number == number)
}

pub spec fn follow_their_needs(steps: [Step]) -> Bool {
  every at in 0..steps.size {
    every need in steps[at].needs {
      any earlier in 0..at { steps[earlier].bulletin.number == need }
    }
  }
}

// Puts the bulletins in force in order, or returns none if their prerequisites form a circle.
pub fn arrange(published: [Bulletin]) -> List<Step>? {
  claim if result is some(steps) { are_in_force(steps, published) and follow_their_needs(steps) }
  claim if result is some(steps) { repeat_nothing(steps, published) }

  // It gives up only if no order at all would do.
  claim if result is none {
    every order: List<Step> {
      not (are_in_force(order, published) and follow_their_needs(order))
    }
  }

  var waiting = oldest_first(published), steps = List<Step>(), placed = Set<Number>()

  // The next step is nearly always the oldest, and it's quicker to take the last.
  waiting.reverse()
  while not waiting.is_empty() {
    invariant every step in waiting { is_step_of(step, published) }
    invariant every bulletin in published {
      is_retired(published, bulletin.number)
        or (any step in steps { step.bulletin == bulletin })
        or (any step in waiting { step.bulletin == bulletin })
    }

    invariant every number in placed {
      any step in steps { step.bulletin.number == number }
    }

    invariant every step in steps { placed.has(step.bulletin.number) }
    invariant follow_their_needs(steps)
    invariant every number: Number {
      times_in(steps, number) + times_in(waiting, number) <= times_published(published, number)
    }

    first_ready = waiting.find_last_where(step => step.needs.all(need => placed.has(need))) else {
      prove every order: List<Step> {
        not (are_in_force(order, published) and follow_their_needs(order))
      } by {
        if are_in_force(order, published) and follow_their_needs(order) {
          no_order_has_a_stuck_step(order, order.size, waiting, placed)
          prove is_step_of(waiting[0], published)
        }
      }

      return none
    }

    next = waiting.remove(first_ready)
    placed.add(next.bulletin.number)
    steps.push(next)
  }

  steps
}

// The first such step would need an earlier one that isn't placed, and so is stuck too.
proof fn no_order_has_a_stuck_step(order: [Step], count: Int, stuck: [Step], placed: Set<Number>) {
  require 0 <= count <= order.size, follow_their_needs(order)
  require every step in order { placed.has(step.bulletin.number) or stuck.has(step) }
  require every step in stuck {
    any need in step.needs { not placed.has(need) }
  }

  claim every at in 0..count { not stuck.has(order[at]) }

  if count > 0 { no_order_has_a_stuck_step(order, count - 1, stuck, placed) }
}

// A revision counts as being as old as the oldest bulletin that it stands for, since those that
// came after were written for gearboxes that had had it done.
fn oldest_first(published: [Bulletin]) -> List<Step> {
  claim are_in_force(result, published)
  claim repeat_nothing(result, published)

  latest = revisions.latest_by_replaced(published)
  by_age = Set.of(published.map(bulletin => latest.get(bulletin.number) else bulletin.number))
  published
    .filter(bulletin => not latest.has(bulletin.number))
    .map(bulletin => Step {
      bulletin,
      needs: bulletin.requires.map(number => latest.get(number) else number),
    })
    .sorted_by(step => by_age.position(step.bulletin.number) else panic("it's its own latest"))
}

// ## Why a number names just one step

// This is -1 if no step has that number.
pub spec fn position_of(steps: [Step], number: Number) -> Int {
  steps.find_last_where(step => step.bulletin.number == number) else -1
}

pub spec fn have_own_numbers(steps: [Step]) -> Bool {
  every at, step in steps { position_of(steps, step.bulletin.number) == at }
}

pub proof fn steps_have_own_numbers(published: [Bulletin], steps: [Step]) {
  require all_keep_stored_rules(published), repeat_nothing(steps, published)
  claim have_own_numbers(steps)

  prove every one in 0..steps.size {
    every other in 0..one { steps[one].bulletin.number != steps[other].bulletin.number }
  } by {
    numbers_differ(published, steps, one, other)
  }
}

pub proof fn numbers_differ(published: [Bulletin], steps: [Step], one: Int, other: Int) {
  require all_keep_stored_rules(published), repeat_nothing(steps, published)
  require 0 <= one < steps.size, 0 <= other < steps.size, one != other
  claim steps[one].bulletin.number != steps[other].bulletin.number

  is_published_once(published, steps[one].bulletin.number)
}

proof fn is_published_once(published: [Bulletin], number: Number) {
  require all_keep_stored_rules(published)
  claim times_published(published, number) <= 1

  if published.size > 0 { is_published_once(published[..published.size - 1], number) }
}
