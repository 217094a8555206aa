// Two bulletins that change the same part have to keep their order through revisions, since the
// later one was written for gearboxes that had had the earlier. In this module, `before` is the
// numbers of the bulletins in force, in order, and `after` is the steps once the drafts are out.
import ./bulletin { Bulletin, names_part, Number }
import ./revisions { latest_of }
import ./sequence { Step }
import ./serials { share_a_serial }

pub data Reversal { bulletin: Number, ahead_of: Number }

// The step at `ahead` stands for a bulletin that came after one which the step at `behind` stands
// for, and they mustn't change places.
pub spec fn is_reversed(
  before: [Number],
  drafts: [Bulletin],
  after: [Step],
  ahead: Int,
  behind: Int,
) -> Bool {
  0 <= ahead < behind < after.size
    and (any second in 0..before.size {
      any first in 0..second {
        latest_of(drafts, before[first]) == after[behind].bulletin.number
          and latest_of(drafts, before[second]) == after[ahead].bulletin.number
      }
    })
    and is_unwanted(after[ahead], after[behind])
}

// Their order matters to some gearbox, and the one that's behind didn't ask for it.
spec fn is_unwanted(ahead: Step, behind: Step) -> Bool {
  share_a_serial(ahead.bulletin.serials, behind.bulletin.serials)
    and (any part in behind.bulletin.removes + behind.bulletin.fits {
      names_part(ahead.bulletin, part)
    })
    and not behind.needs.has(ahead.bulletin.number)
}

pub spec fn reverse_nothing(before: [Number], drafts: [Bulletin], after: [Step]) -> Bool {
  every ahead: Int, behind: Int { not is_reversed(before, drafts, after, ahead, behind) }
}

// It names the earliest step that went ahead, and the earliest of those that it passed.
pub spec fn is_first(
  reversal: Reversal,
  before: [Number],
  drafts: [Bulletin],
  after: [Step],
) -> Bool {
  any ahead: Int, behind: Int {
    is_reversed(before, drafts, after, ahead, behind)
      and reversal.bulletin == after[ahead].bulletin.number
      and reversal.ahead_of == after[behind].bulletin.number
      and every one: Int, other: Int {
        if is_reversed(before, drafts, after, one, other) {
          ahead < one or (ahead == one and behind <= other)
        }
      }
  }
}

pub fn find_first(before: [Number], drafts: [Bulletin], after: [Step]) -> Reversal? {
  claim (result is none) == reverse_nothing(before, drafts, after)
  claim if result is some(reversal) { is_first(reversal, before, drafts, after) }

  spans = spans_of(before.map(number => revisions.latest(drafts, number)))
  old_places = after.map(step => spans.get(step.bulletin.number))
  for ahead, step in after {
    invariant every one in 0..ahead {
      every other: Int { not is_reversed(before, drafts, after, one, other) }
    }

    passed = positions_passed(old_places, ahead)
    prove every behind: Int {
      is_reversed(before, drafts, after, ahead, behind)
        == (passed.has(behind) and is_unwanted(step, after[behind]))
    }

    if first_unwanted(step, after, passed) is some(behind) {
      return Reversal { bulletin: step.bulletin.number, ahead_of: after[behind].bulletin.number }
    }
  }

  none
}

// Returns the first of those positions whose step mustn't be passed by this one.
fn first_unwanted(ahead: Step, steps: [Step], passed: [Int]) -> Int? {
  require every at in passed { 0 <= at < steps.size }
  claim result == passed.first_where(at => is_unwanted(ahead, steps[at]))

  if passed.is_empty() { return none }
  parts = Set.of(ahead.bulletin.removes + ahead.bulletin.fits)
  passed.first_where(at => {
    Step { bulletin, needs } = steps[at]
    (bulletin.removes.any(part => parts.has(part)) or bulletin.fits.any(part => parts.has(part)))
      and not needs.has(ahead.bulletin.number)
      and serials.overlap(ahead.bulletin.serials, bulletin.serials)
  })
}

// Where a number first and last comes in a list. Those differ for a bulletin that merges others.
data Span { first: Int, last: Int }

fn spans_of(numbers: [Number]) -> Map<Number, Span> {
  claim every number: Number {
    result.get(number)?.first == numbers.find_where(each => each == number)
      and result.get(number)?.last == numbers.find_last_where(each => each == number)
  }

  var spans = Map<Number, Span>()
  for at, number in numbers {
    spans[number] = Span { first: spans.get(number)?.first else at, last: at }
  }

  spans
}

// The positions after `ahead` whose steps used to come before it, in order.
fn positions_passed(old_places: [Span?], ahead: Int) -> List<Int> {
  require 0 <= ahead < old_places.size
  claim every at: Int {
    result.has(at)
      == (ahead < at < old_places.size and was_before(old_places[at], old_places[ahead]))
  }

  claim result.sorted((a, b) => a < b)

  var passed = List<Int>()
  for behind in ahead + 1..old_places.size {
    if was_before(old_places[behind], old_places[ahead]) { passed.push(behind) }
  }

  passed
}

fn was_before(one: Span?, other: Span?) -> Bool {
  one is some(earlier) and other is some(later) and earlier.first < later.last
}
