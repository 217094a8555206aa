// How a draft has to fit the bulletins that came before it. In this module, `published` is all of
// those, oldest first, including the ones that have been replaced.
//
// There are two sets of rules, since what's published is never checked again:
// - The *stored rules* hold of every bulletin in any release's data. Proofs about plans and work
//   assume just these.
// - The *publishing rules* are what a new publication has to keep. They add three that earlier
//   releases didn't check, and so old data may break: no partial credit, no dropped parts, and no
//   reversed jobs. The first two are flaws. `trial.keep_publishing_rules_from` adds the third.
//
// A new check belongs with the publishing rules, unless no data that's stored could break it.
import json { Json }
import ./bulletin { Bulletin, Number }
import ./merges { is_left_out }
import ./revisions { is_replaced, is_retired, latest, latest_of }
import ./serials { is_in, Range, share_a_serial }

pub type Flaw =
  | number_taken
  | unknown_bulletin(Named)
  | already_replaced(Named)
  | credits_unrelated_work(Named)
  | releases_what_it_covers
  | drops_serials(Dropped)
  | drops_deadline(Named)
  | partial_credit(Named)
  | drops_parts(Named)

pub Flaw is Json { tag = :member("kind") }

pub data Named { bulletin: Number }
pub data Dropped { bulletin: Number, serials: Range }

// ## What all stored data keeps

// Each serial of each bulletin that the draft replaces is one that it covers or releases. That goes
// for serials that have no record yet, too.
pub spec fn drops_nothing(published: [Bulletin], draft: Bulletin) -> Bool {
  every earlier in published {
    if draft.replaces.has(earlier.number) {
      every serial: Int {
        if is_in(earlier.serials, serial) { accounts_for(draft, serial) }
      }
    }
  }
}

spec fn accounts_for(draft: Bulletin, serial: Int) -> Bool {
  is_in(draft.serials, serial) or any release in draft.releases { is_in(release.serials, serial) }
}

// The draft has serials and no deadline, though the bulletin with that number has one.
spec fn forgets_deadline_of(published: [Bulletin], draft: Bulletin, number: Number) -> Bool {
  not draft.serials.is_empty()
    and draft.comply_by is none
    and any earlier in published { earlier.number == number and earlier.comply_by is not none }
}

spec fn has_number(published: [Bulletin], number: Number) -> Bool {
  any bulletin in published { bulletin.number == number }
}

// The draft has a new number, names only these bulletins, replaces none that's replaced already,
// credits only its own earlier revisions, releases nothing that it covers, and drops no serial
// and no deadline.
spec fn keeps_stored_rules(published: [Bulletin], draft: Bulletin) -> Bool {
  not has_number(published, draft.number)
    and (every number in draft.requires { has_number(published, number) })
    and (every number in draft.replaces {
      has_number(published, number) and not is_retired(published, number)
    })
    and (every credit in draft.credits {
      every number in credit.work {
        has_number(published, number) and draft.replaces.has(latest_of(published, number))
      }
    })
    and (every release in draft.releases { not share_a_serial(release.serials, draft.serials) })
    and drops_nothing(published, draft)
    and every number in draft.replaces { not forgets_deadline_of(published, draft, number) }
}

pub spec fn all_keep_stored_rules(published: [Bulletin]) -> Bool {
  every at, bulletin in published { keeps_stored_rules(published[..at], bulletin) }
}

// So one bulletin's work never meets another that's in force.
pub proof fn credits_only_what_is_retired(published: [Bulletin], bulletin: Bulletin) {
  require all_keep_stored_rules(published), published.has(bulletin)
  claim every credit in bulletin.credits {
    every number in credit.work { is_retired(published, number) }
  }

  if published.find(bulletin) is some(at) {
    prove every number: Number {
      is_retired(published[..at], number) or latest_of(published[..at], number) == number
    }
  }
}

// ## What only a new publication must keep

// The draft has serials and no parts, though the bulletin with that number has some.
spec fn forgets_parts_of(published: [Bulletin], draft: Bulletin, number: Number) -> Bool {
  not draft.serials.is_empty()
    and draft.removes.size + draft.fits.size == 0
    and any earlier in published {
      earlier.number == number and earlier.removes.size + earlier.fits.size > 0
    }
}

// Besides keeping the stored rules, the draft credits no half of a merge, and drops no parts.
spec fn is_flawless_draft(published: [Bulletin], draft: Bulletin) -> Bool {
  keeps_stored_rules(published, draft)
    and (every earlier in published { not is_left_out(published, draft, earlier) })
    and every number in draft.replaces { not forgets_parts_of(published, draft, number) }
}

// The bulletins from `first` on are drafts, and each is judged against all that come before it.
pub spec fn are_flawless_drafts_from(proposed: [Bulletin], first: Int) -> Bool {
  every at in max(first, 0)..proposed.size { is_flawless_draft(proposed[..at], proposed[at]) }
}

pub proof fn publishing_keeps_stored_rules(published: [Bulletin], drafts: [Bulletin]) {
  require all_keep_stored_rules(published)
  require are_flawless_drafts_from(published + drafts, published.size)
  claim all_keep_stored_rules(published + drafts)
}

// ## Finding a flaw

// Returns the first reason why the draft can't follow these bulletins, whatever is in the fleet.
pub fn find_flaw(published: [Bulletin], draft: Bulletin) -> Flaw? {
  claim (result is none) == is_flawless_draft(published, draft)

  if is_published(published, draft.number) { return :number_taken }
  credited = draft.credits.flat_map(credit => credit.work)
  for number in draft.requires + draft.replaces + credited {
    if not is_published(published, number) { return :unknown_bulletin(Named { bulletin: number }) }
  }

  for number in draft.replaces {
    if is_replaced(published, number) { return :already_replaced(Named { bulletin: number }) }
  }

  for number in credited {
    if not draft.replaces.has(latest(published, number)) {
      return :credits_unrelated_work(Named { bulletin: number })
    }
  }

  if draft.releases.any(release => serials.overlap(release.serials, draft.serials)) {
    return :releases_what_it_covers
  }

  if find_dropped(published, draft) is some(dropped) { return :drops_serials(dropped) }
  if find_forgotten_deadline(published, draft) is some(bulletin) {
    return :drops_deadline(Named { bulletin })
  }

  // Naming this halfway keeps the proof quick.
  prove every credit in draft.credits {
    every number in credit.work { credited.has(number) }
  }

  // Only the checks from here on are new ones, which old data may not pass.
  prove keeps_stored_rules(published, draft)
  if merges.find_left_out(published, draft) is some(bulletin) {
    return :partial_credit(Named { bulletin })
  }

  :drops_parts(Named { bulletin: try find_forgotten_parts(published, draft) })
}

fn find_forgotten_deadline(published: [Bulletin], draft: Bulletin) -> Number? {
  claim result
    == draft.replaces.first_where(number => forgets_deadline_of(published, draft, number))

  if draft.serials.is_empty() or draft.comply_by is not none { return none }
  draft.replaces.first_where(number => {
    published.any(earlier => earlier.number == number and earlier.comply_by is not none)
  })
}

fn find_forgotten_parts(published: [Bulletin], draft: Bulletin) -> Number? {
  claim result == draft.replaces.first_where(number => forgets_parts_of(published, draft, number))

  if draft.serials.is_empty() or draft.has_parts() { return none }
  draft.replaces.first_where(number => {
    published.any(earlier => earlier.number == number and earlier.has_parts())
  })
}

fn is_published(published: [Bulletin], number: Number) -> Bool {
  claim result == has_number(published, number)

  published.any(bulletin => bulletin.number == number)
}

fn find_dropped(published: [Bulletin], draft: Bulletin) -> Dropped? {
  claim if result is none { drops_nothing(published, draft) }
  claim if result is some(Dropped { bulletin: number, serials: gap }) {
    draft.replaces.has(number) and not accounts_for(draft, gap.first) and any earlier in published {
      earlier.number == number and is_in(earlier.serials, gap.first)
    }
  }

  kept = accounted_serials(draft)
  for earlier in published {
    if draft.replaces.has(earlier.number) and serials.find_gap(earlier.serials, kept) is some(gap) {
      return Dropped { bulletin: earlier.number, serials: gap }
    }
  }

  none
}

fn accounted_serials(draft: Bulletin) -> List<Range> {
  claim every serial: Int { is_in(result, serial) == accounts_for(draft, serial) }

  draft.serials + draft.releases.flat_map(release => release.serials)
}
