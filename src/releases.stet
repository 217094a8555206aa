// What an operator is told when a revision stops covering its gearbox. In this module, `published`
// is every published bulletin, oldest first.
import ./bulletin { Bulletin, Gearbox, Number, Numbers }
import ./revisions { is_retired, latest_of }
import ./serials { is_in }

// The bulletin `by` took the gearbox out of those that it `replaces`.
pub data Notice { by: Number, replaces: Numbers, reason: Text }

// There's a notice for each release that still stands, and for nothing else.
pub spec fn show_releases(notices: [Notice], published: [Bulletin], serial: Int) -> Bool {
  (every bulletin in published {
    if release_stands(published, bulletin, serial) {
      any notice in notices { gives_reason(notice, bulletin, serial) }
    }
  })
    and every notice in notices {
      any bulletin in published {
        release_stands(published, bulletin, serial) and gives_reason(notice, bulletin, serial)
      }
    }
}

spec fn release_stands(published: [Bulletin], bulletin: Bulletin, serial: Int) -> Bool {
  (any release in bulletin.releases { is_in(release.serials, serial) })
    and not has_revision_covering(published, bulletin.number, serial)
}

// One of that bulletin's later revisions covers the serial, though it may not be the latest.
spec fn has_revision_covering(published: [Bulletin], number: Number, serial: Int) -> Bool {
  newest = published.last() else return false
  before = published[..published.size - 1]
  has_revision_covering(before, number, serial)
    or (newest.replaces.has(latest_of(before, number)) and is_in(newest.serials, serial))
}

spec fn gives_reason(notice: Notice, bulletin: Bulletin, serial: Int) -> Bool {
  notice.by == bulletin.number
    and notice.replaces == bulletin.replaces
    and any release in bulletin.releases {
      is_in(release.serials, serial) and notice.reason == release.reason
    }
}

// A release is shown for good, unless a later revision covers the gearbox again.
pub fn notices_for(published: [Bulletin], gearbox: Gearbox) -> List<Notice> {
  claim show_releases(result, published, gearbox.serial)

  published.filter_map(bulletin => {
    release = try bulletin.release_of(gearbox)
    if is_covered_again(published, bulletin.number, gearbox) { return none }
    Notice { by: bulletin.number, replaces: bulletin.replaces, reason: release.reason }
  })
}

fn is_covered_again(published: [Bulletin], number: Number, gearbox: Gearbox) -> Bool {
  claim result == has_revision_covering(published, number, gearbox.serial)

  var current = number, is_covered = false
  for at, bulletin in published {
    invariant current == latest_of(published[..at], number)
    invariant is_covered == has_revision_covering(published[..at], number, gearbox.serial)

    if bulletin.replaces.has(current) {
      current = bulletin.number
      if bulletin.covers(gearbox) { is_covered = true }
    }
  }

  is_covered
}
