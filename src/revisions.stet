// Which bulletin stands for which. In this module, `published` is every published bulletin, oldest
// first, including the ones that have been replaced.
import ./bulletin { Bulletin, Number }

// Returns the number of the bulletin that now stands for `number`, which is itself until it's
// replaced.
pub fn latest(published: [Bulletin], number: Number) -> Number {
  claim result == latest_of(published, number)

  var current = number
  for bulletin in published {
    if bulletin.replaces.has(current) { current = bulletin.number }
  }

  current
}

pub spec fn latest_of(published: [Bulletin], number: Number) -> Number {
  newest = published.last() else return number
  before = latest_of(published[..published.size - 1], number)
  if newest.replaces.has(before) { newest.number } else { before }
}

// Gives `latest` for every bulletin that has been replaced, in one pass.
pub fn latest_by_replaced(published: [Bulletin]) -> Map<Number, Number> {
  claim every number: Number {
    result.has(number) == is_retired(published, number)
      and (result.get(number) else number) == latest_of(published, number)
  }

  var found = Map<Number, Number>()
  for at, bulletin in reverse published {
    // `found` has the answers for the newer bulletins alone.
    invariant every number: Number {
      found.has(number) == is_retired(published[at..], number)
        and (found.get(number) else number) == latest_of(published[at..], number)
    }

    newest = found.get(bulletin.number) else bulletin.number
    spec later = found
    for count, replaced in bulletin.replaces {
      invariant every number: Number {
        found.get(number)
          == if bulletin.replaces[..count].has(number) { some(newest) } else { later.get(number) }
      }

      found[replaced] = newest
    }

    prove every number: Number {
      latest_of(published[at..], number) == latest_of(
        published[at + 1..],
        if bulletin.replaces.has(number) { bulletin.number } else { number },
      )
    } by {
      starts_with_the_oldest(published[at..], number)
    }
  }

  found
}

proof fn starts_with_the_oldest(published: [Bulletin], number: Number) {
  require published.size > 0
  claim latest_of(published, number) == latest_of(
    published[1..],
    if published[0].replaces.has(number) { published[0].number } else { number },
  )

  if published.size > 1 {
    starts_with_the_oldest(published[..published.size - 1], number)
  }
}

pub fn is_replaced(published: [Bulletin], number: Number) -> Bool {
  claim result == is_retired(published, number)

  published.any(bulletin => bulletin.replaces.has(number))
}

pub spec fn is_retired(published: [Bulletin], number: Number) -> Bool {
  any bulletin in published { bulletin.replaces.has(number) }
}
