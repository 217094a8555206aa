// Two bulletins that change the same part have to keep their order through revisions, since the
// later one was written for gearboxes that had had the earlier. In this module, `before` is the
// numbers of the bulletins in force, in order, and `after` is the steps once the drafts are out.
import ./bulletin { Bulletin, names_part, Number, Part }
import ./ordering { Step }
import ./revisions { latest_of }
import ./serials { share_a_serial }

pub data Reversal { bulletin: Number, ahead_of: Number }

// The step at `ahead` stands for a bulletin that came after one which the step at `behind` stands
// for. That matters to some gearbox, and the one that's now behind didn't ask for it.
pub spec fn is_reversed(
  before: [Number],
  drafts: [Bulletin],
  after: [Step],
  ahead: Int,
  behind: Int,
) -> Bool {
  0 <= ahead < behind < after.size
    and (any second in 0..before.size {
      any first in 0..second {
        latest_of(drafts, before[first]) == after[behind].bulletin.number
          and latest_of(drafts, before[second]) == after[ahead].bulletin.number
      }
    })
    and share_a_serial(after[ahead].bulletin.serials, after[behind].bulletin.serials)
    and (any part: Part {
      names_part(after[ahead].bulletin, part) and names_part(after[behind].bulletin, part)
    })
    and not after[behind].needs.has(after[ahead].bulletin.number)
}

pub spec fn reverse_nothing(before: [Number], drafts: [Bulletin], after: [Step]) -> Bool {
  every ahead: Int, behind: Int { not is_reversed(before, drafts, after, ahead, behind) }
}

// Returns the earliest step that went ahead, with the earliest of those that it passed.
pub fn find_first(before: [Number], drafts: [Bulletin], after: [Step]) -> Reversal? {
  claim (result is none) == reverse_nothing(before, drafts, after)

  spans = spans_of(before.map(number => revisions.latest(drafts, number)))
  old_places = after.map(step => spans.get(step.bulletin.number))
  for ahead, Step { bulletin, .. } in after {
    own = old_places[ahead] else continue
    passed = positions_passed(old_places, ahead, own.last)
    if passed.is_empty() { continue }

    parts = Set.of(bulletin.removes + bulletin.fits)
    for behind in passed {
      other = after[behind]
      if (other.bulletin.removes.any(part => parts.has(part))
            or other.bulletin.fits.any(part => parts.has(part)))
          and not other.needs.has(bulletin.number)
          and serials.overlap(bulletin.serials, other.bulletin.serials) {
        return Reversal { bulletin: bulletin.number, ahead_of: other.bulletin.number }
      }
    }
  }

  none
}

// Where a number first and last comes in a list. Those differ for a bulletin that merges others.
data Span { first: Int, last: Int }

fn spans_of(numbers: [Number]) -> Map<Number, Span> {
  var spans = Map<Number, Span>()
  for at, number in numbers {
    spans[number] = Span { first: spans.get(number)?.first else at, last: at }
  }

  spans
}

// The steps after the one at `ahead` that used to come before `old_place`.
fn positions_passed(old_places: [Span?], ahead: Int, old_place: Int) -> List<Int> {
  var passed = List<Int>()
  for behind in ahead + 1..old_places.size {
    if old_places[behind] is some(span) and span.first < old_place { passed.push(behind) }
  }

  passed
}
