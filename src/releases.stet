// What an operator is told when a revision stops covering its gearbox. In this module, `published`
// is every published bulletin, oldest first.
import ./bulletin { Bulletin, Gearbox, Number, Numbers }
import ./flaws { all_keep_stored_rules }
import ./revisions { is_retired, latest_of }
import ./serials { is_in }

// The bulletin `by` took the gearbox out of those that it `replaces`.
pub data Notice { by: Number, replaces: Numbers, reason: Text }

// There's a notice for each release that still stands, and for nothing else.
pub spec fn show_releases(notices: [Notice], published: [Bulletin], serial: Int) -> Bool {
  (every bulletin in published {
    if release_stands(published, bulletin, serial) {
      any notice in notices { gives_reason(notice, bulletin, serial) }
    }
  })
    and every notice in notices {
      any bulletin in published {
        release_stands(published, bulletin, serial) and gives_reason(notice, bulletin, serial)
      }
    }
}

spec fn release_stands(published: [Bulletin], bulletin: Bulletin, serial: Int) -> Bool {
  (any release in bulletin.releases { is_in(release.serials, serial) })
    and (any number in bulletin.replaces { has_ever_covered(published, number, serial) })
    and not has_revision_covering(published, bulletin.number, serial)
}

// That bulletin covers the serial, or one of its earlier revisions does.
spec fn has_ever_covered(published: [Bulletin], number: Number, serial: Int) -> Bool {
  claim every bulletin in published {
    if bulletin.number == number and is_in(bulletin.serials, serial) { result }
  }

  newest = published.last() else return false
  before = published[..published.size - 1]
  has_ever_covered(before, number, serial)
    or (newest.number == number
      and (is_in(newest.serials, serial)
        or any replaced in newest.replaces { has_ever_covered(before, replaced, serial) }))
}

// One of that bulletin's later revisions covers the serial, though it may not be the latest.
spec fn has_revision_covering(published: [Bulletin], number: Number, serial: Int) -> Bool {
  newest = published.last() else return false
  before = published[..published.size - 1]
  has_revision_covering(before, number, serial)
    or (newest.replaces.has(latest_of(before, number)) and is_in(newest.serials, serial))
}

spec fn gives_reason(notice: Notice, bulletin: Bulletin, serial: Int) -> Bool {
  notice.by == bulletin.number
    and notice.replaces == bulletin.replaces
    and any release in bulletin.releases {
      is_in(release.serials, serial) and notice.reason == release.reason
    }
}

// Whatever bulletin has covered the gearbox, the revision of it that's now in force covers it too,
// or there's a notice from one of the revisions that led to that one.
pub spec fn explain_every_drop(notices: [Notice], published: [Bulletin], serial: Int) -> Bool {
  every earlier in published {
    if is_in(earlier.serials, serial) {
      latest = latest_of(published, earlier.number)
      is_in_force_on(published, latest, serial)
        or any notice in notices { latest_of(published, notice.by) == latest }
    }
  }
}

spec fn is_in_force_on(published: [Bulletin], number: Number, serial: Int) -> Bool {
  not is_retired(published, number) and any bulletin in published {
    bulletin.number == number and is_in(bulletin.serials, serial)
  }
}

// A release is shown for good, unless a later revision covers the gearbox again.
pub fn notices_for(published: [Bulletin], gearbox: Gearbox) -> List<Notice> {
  claim show_releases(result, published, gearbox.serial)
  claim if all_keep_stored_rules(published) {
    explain_every_drop(result, published, gearbox.serial)
  } by {
    prove every earlier in published {
      if is_in(earlier.serials, gearbox.serial) {
        is_accounted_for(published, earlier.number, gearbox.serial)
      }
    } by {
      stays_accounted_for(published, earlier, gearbox.serial)
    }
  }

  published.filter_map(bulletin => {
    release = try bulletin.release_of(gearbox)
    if not was_covered_before(published, bulletin, gearbox) { return none }
    if is_covered_again(published, bulletin.number, gearbox) { return none }
    Notice { by: bulletin.number, replaces: bulletin.replaces, reason: release.reason }
  })
}

// A release may name serials that no earlier revision covered, and means nothing for those.
pub fn was_covered_before(published: [Bulletin], revision: Bulletin, gearbox: Gearbox) -> Bool {
  claim result
    == any number in revision.replaces { has_ever_covered(published, number, gearbox.serial) }

  var earlier = Set.of(revision.replaces)
  for at, bulletin in reverse published {
    invariant (any number in earlier { has_ever_covered(published[..at], number, gearbox.serial) })
      == any number in revision.replaces { has_ever_covered(published, number, gearbox.serial) }

    if earlier.has(bulletin.number) {
      if bulletin.covers(gearbox) { return true }
      earlier.extend(bulletin.replaces)
    }
  }

  false
}

fn is_covered_again(published: [Bulletin], number: Number, gearbox: Gearbox) -> Bool {
  claim result == has_revision_covering(published, number, gearbox.serial)

  var current = number, is_covered = false
  for at, bulletin in published {
    invariant current == latest_of(published[..at], number)

    if bulletin.replaces.has(current) {
      current = bulletin.number
      if bulletin.covers(gearbox) { is_covered = true }
    }
  }

  is_covered
}

// ## Why no gearbox is dropped, however many revisions there are

spec fn is_accounted_for(published: [Bulletin], number: Number, serial: Int) -> Bool {
  is_in_force_on(published, latest_of(published, number), serial) or any bulletin in published {
    release_stands(published, bulletin, serial)
      and latest_of(published, bulletin.number) == latest_of(published, number)
  }
}

proof fn stays_accounted_for(published: [Bulletin], earlier: Bulletin, serial: Int) {
  require all_keep_stored_rules(published), published.has(earlier), is_in(earlier.serials, serial)
  claim is_accounted_for(published, earlier.number, serial)

  before = published[..published.size - 1]
  newest = published[published.size - 1]
  stands_for_itself(published, newest.number, serial)
  if before.has(earlier) {
    stays_accounted_for(before, earlier, serial)

    // A revision that stops covering the serial has to release it.
    latest = latest_of(before, earlier.number)
    if newest.replaces.has(latest) and is_in_force_on(before, latest, serial) {
      prove is_in(newest.serials, serial) or release_stands(published, newest, serial)
    }
  }
}

proof fn stands_for_itself(published: [Bulletin], number: Number, serial: Int) {
  require not is_retired(published, number)
  claim latest_of(published, number) == number
  claim not has_revision_covering(published, number, serial)

  if published.size > 0 {
    stands_for_itself(published[..published.size - 1], number, serial)
  }
}
