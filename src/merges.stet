// A credit meets the whole of a bulletin, so it has to answer for all that was ever merged into it.
// In this module, `published` is every bulletin before the draft, oldest first.
import ./bulletin { Bulletin, Credit, Number }
import ./serials { is_in, share_a_serial }

// `later` is `earlier`, or a later revision of it.
spec fn descends_from(published: [Bulletin], later: Number, earlier: Number) -> Bool {
  newest = published.last() else return later == earlier
  before = published[..published.size - 1]
  descends_from(before, later, earlier)
    or (newest.number == later
      and any replaced in newest.replaces { descends_from(before, replaced, earlier) })
}

spec fn replaces_with_another(revision: Bulletin, number: Number) -> Bool {
  revision.replaces.has(number) and any other in revision.replaces { other != number }
}

// The draft, or an earlier revision of it, replaces that bulletin together with another.
spec fn is_merged(published: [Bulletin], draft: Bulletin, number: Number) -> Bool {
  replaces_with_another(draft, number) or any revision in published {
    replaces_with_another(revision, number)
      and any replaced in draft.replaces { descends_from(published, replaced, revision.number) }
  }
}

// The credit applies to a serial of the bulletin, and names neither it nor any revision of it.
spec fn leaves_out(published: [Bulletin], credit: Credit, bulletin: Bulletin) -> Bool {
  share_a_serial(credit.serials else bulletin.serials, bulletin.serials)
    and every work in credit.work {
      not descends_from(published, work, bulletin.number)
        and not descends_from(published, bulletin.number, work)
    }
}

pub spec fn is_left_out(published: [Bulletin], draft: Bulletin, bulletin: Bulletin) -> Bool {
  is_merged(published, draft, bulletin.number)
    and any credit in draft.credits { leaves_out(published, credit, bulletin) }
}

pub fn find_left_out(published: [Bulletin], draft: Bulletin) -> Number? {
  claim result == published.first_where(each => is_left_out(published, draft, each))?.number

  if draft.credits.is_empty() { return none }
  merged = merged_into(published, draft)
  if merged.is_empty() { return none }
  first = try draft.credits.filter_map(credit => first_left_out(published, merged, credit)).min()
  published[first].number
}

fn merged_into(published: [Bulletin], draft: Bulletin) -> Set<Number> {
  claim every number: Number { result.has(number) == is_merged(published, draft, number) }

  earlier = with_earlier_revisions(published, draft.replaces)
  var merged = Set<Number>()
  if is_merge(draft) { merged.extend(draft.replaces) }
  for at, revision in published {
    invariant every number: Number {
      merged.has(number)
        == (replaces_with_another(draft, number) or any seen in published[..at] {
          earlier.has(seen.number) and replaces_with_another(seen, number)
        })
    }

    if earlier.has(revision.number) and is_merge(revision) { merged.extend(revision.replaces) }
  }

  merged
}

// Naming one bulletin twice merges nothing.
fn is_merge(revision: Bulletin) -> Bool {
  claim every number in revision.replaces { result == replaces_with_another(revision, number) }

  revision.replaces.any(number => number != revision.replaces[0])
}

// Returns a position in `published`.
fn first_left_out(published: [Bulletin], merged: Set<Number>, credit: Credit) -> Int? {
  claim result
    == published.find_where(each => merged.has(each.number) and leaves_out(published, credit, each))

  earlier = with_earlier_revisions(published, credit.work)
  later = with_later_revisions(published, credit.work)
  published.find_where(bulletin => {
    merged.has(bulletin.number)
      and not earlier.has(bulletin.number)
      and not later.has(bulletin.number)
      and applies_to_any_of(credit, bulletin)
  })
}

fn applies_to_any_of(credit: Credit, bulletin: Bulletin) -> Bool {
  claim result == share_a_serial(credit.serials else bulletin.serials, bulletin.serials)

  prove every range in bulletin.serials { is_in(bulletin.serials, range.first) }
  match credit.serials {
    some(ranges) => serials.overlap(ranges, bulletin.serials)
    none => not bulletin.serials.is_empty()
  }
}

fn with_earlier_revisions(published: [Bulletin], numbers: [Number]) -> Set<Number> {
  claim every earlier: Number {
    result.has(earlier) == any number in numbers { descends_from(published, number, earlier) }
  }

  var found = Set.of(numbers)
  for at, bulletin in reverse published {
    invariant every earlier: Number {
      (any number in found { descends_from(published[..at], number, earlier) })
        == any number in numbers { descends_from(published, number, earlier) }
    }

    if found.has(bulletin.number) { found.extend(bulletin.replaces) }
  }

  found
}

fn with_later_revisions(published: [Bulletin], numbers: [Number]) -> Set<Number> {
  claim every later: Number {
    result.has(later) == any number in numbers { descends_from(published, later, number) }
  }

  var found = Set.of(numbers)
  for bulletin in published {
    if bulletin.replaces.any(number => found.has(number)) { found.add(bulletin.number) }
  }

  found
}
