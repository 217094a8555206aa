// Serial numbers, and ranges of them.
import json { Json }

pub type Serial = Int where 0 <= it <= 999_999_999_999

// Both ends are included.
pub data Range is Json { first: Serial, last: Serial }
  where first <= last, "can't end before it begins"

// They may overlap, and come in any order.
pub type Ranges = List<Range> where it.size <= 1_000

pub spec fn is_in(ranges: [Range], serial: Int) -> Bool {
  any range in ranges { range.first <= serial <= range.last }
}

pub fn cover(ranges: [Range], serial: Int) -> Bool {
  claim result == is_in(ranges, serial)

  ranges.any(range => range.first <= serial <= range.last)
}

// Returns a run of serials that are in `ranges` and not in `kept`, if there is one.
pub fn find_gap(ranges: [Range], kept: [Range]) -> Range? {
  claim if result is none {
    every serial: Int {
      if is_in(ranges, serial) { is_in(kept, serial) }
    }
  }

  claim if result is some(gap) {
    every serial in gap.first..=gap.last { is_in(ranges, serial) and not is_in(kept, serial) }
  }

  in_order = kept.sorted_by(range => range.first)
  for range in ranges {
    if first_gap_in(range, in_order) is some(gap) { return gap }
  }

  none
}

fn first_gap_in(range: Range, kept: [Range]) -> Range? {
  proved require every later in 0..kept.size {
    every earlier in 0..later { kept[earlier].first <= kept[later].first }
  }

  claim if result is none {
    every serial in range.first..=range.last { is_in(kept, serial) }
  }

  claim if result is some(gap) {
    range.first <= gap.first
      and gap.last <= range.last
      and every serial in gap.first..=gap.last { not is_in(kept, serial) }
  }

  var next: Serial = range.first
  for each in kept {
    // `next` is the first serial that isn't known to be kept.
    invariant every serial in range.first..next { is_in(kept, serial) }

    if each.first > next {
      return Range { first: next, last: min(range.last, each.first - 1) }
    }

    if each.last >= range.last { return none }
    next = max(next, each.last + 1)
  }

  Range { first: next, last: range.last }
}

pub spec fn share_a_serial(some_ranges: [Range], others: [Range]) -> Bool {
  any serial: Int { is_in(some_ranges, serial) and is_in(others, serial) }
}

// A trial may compare very many long lists, so this doesn't try every two ranges.
pub fn overlap(some_ranges: [Range], others: [Range]) -> Bool {
  claim result == share_a_serial(some_ranges, others)

  left = some_ranges.sorted_by(range => range.first)
  right = others.sorted_by(range => range.first)
  var left_at = 0, right_at = 0
  while left_at < left.size and right_at < right.size {
    // The ranges that have been passed share no serial with any on the other side.
    invariant 0 <= left_at <= left.size and 0 <= right_at <= right.size
    invariant every i, one in left {
      every j, other in right {
        if i < left_at or j < right_at { one.last < other.first or other.last < one.first }
      }
    }

    (one, other) = (left[left_at], right[right_at])
    if one.last < other.first {
      left_at += 1
    } else if other.last < one.first {
      right_at += 1
    } else {
      prove is_in(some_ranges, max(one.first, other.first))
        and is_in(others, max(one.first, other.first))
      return true
    }
  }

  false
}
