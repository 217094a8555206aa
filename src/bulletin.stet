// A bulletin, and what it asks of one gearbox.
import json { Json }
import time { Date }
import ./names { Code, Line }
import ./serials { is_in, Ranges, Serial }

pub type Part = Code
pub type Parts = List<Part> where it.size <= 200

// Each revision has a number of its own, such as SB-12 and then SB-12A.
pub type Number = Code
pub type Numbers = List<Number> where it.size <= 200

pub type Instructions = Text where it.size <= 20_000

// A gearbox that has had all of this earlier `work` needn't have the bulletin done. Without
// `serials`, that goes for any gearbox.
pub data Credit is Json { work: Numbers, serials: Ranges? = none }
  where not work.is_empty(), "must name some work"

// Serials that a replaced bulletin covered and its replacement doesn't.
pub data Release is Json { serials: Ranges, reason: Line }

pub type Credits = List<Credit> where it.size <= 200
pub type Releases = List<Release> where it.size <= 200

// Parts come off before any go on, so one that's in both `removes` and `fits` is renewed. A
// bulletin with no serials cancels those that it replaces.
pub data Bulletin {
  number: Number,
  title: Line,
  instructions: Instructions = "",
  serials: Ranges,
  requires: Numbers = [],
  removes: Parts = [],
  fits: Parts = [],
  replaces: Numbers = [],
  credits: Credits = [],
  releases: Releases = [],
  comply_by: Date? = none,
}
  where not replaces.is_empty() or (not serials.is_empty() and releases.is_empty()),
    "must have serials and no releases, unless it replaces a bulletin"

pub Bulletin is Json { writes_null = true }

// What's recorded of one gearbox. `done` has the bulletins that were really carried out on it, and
// never one that it's only credited with.
pub data Gearbox { serial: Serial, parts: Set<Part>, done: Set<Number> }

// The gearbox has had this very bulletin done, or work that this very bulletin credits for its
// serial. What an earlier revision credited doesn't carry over.
pub spec fn has_met(gearbox: Gearbox, bulletin: Bulletin) -> Bool {
  gearbox.done.has(bulletin.number) or any credit in bulletin.credits {
    (every number in credit.work { gearbox.done.has(number) })
      and (if credit.serials is some(ranges) { is_in(ranges, gearbox.serial) } else { true })
  }
}

pub spec fn still_needs(gearbox: Gearbox, bulletin: Bulletin) -> Bool {
  is_in(bulletin.serials, gearbox.serial) and not has_met(gearbox, bulletin)
}

pub spec fn is_past_deadline(bulletin: Bulletin, today: Date) -> Bool {
  bulletin.comply_by is some(deadline) and deadline < today
}

pub spec fn names_part(bulletin: Bulletin, part: Part) -> Bool {
  bulletin.removes.has(part) or bulletin.fits.has(part)
}

// `now` is `was` with that bulletin done, and no other change.
pub spec fn shows_work(was: Gearbox, bulletin: Bulletin, now: Gearbox) -> Bool {
  now.serial == was.serial
    and (every number: Number {
      now.done.has(number) == (was.done.has(number) or number == bulletin.number)
    })
    and every part: Part {
      now.parts.has(part)
        == (bulletin.fits.has(part) or (was.parts.has(part) and not bulletin.removes.has(part)))
    }
}

pub fn Bulletin.covers(self, gearbox: Gearbox) -> Bool { serials.cover(@serials, gearbox.serial) }

pub fn Bulletin.release_of(self, gearbox: Gearbox) -> read Release? {
  @releases.first_where(release => serials.cover(release.serials, gearbox.serial))
}

pub fn Bulletin.is_met_by(self, gearbox: Gearbox) -> Bool {
  claim result == has_met(gearbox, self)

  // No gearbox is let off for nothing, or by a bulletin that gives no credit.
  claim if result and not gearbox.done.has(@number) {
    any credit in @credits {
      any number in credit.work { gearbox.done.has(number) }
    }
  }

  gearbox.done.has(@number) or @credits.any(credit => credit.is_earned_by(gearbox))
}

fn Credit.is_earned_by(self, gearbox: Gearbox) -> Bool {
  if @serials is some(ranges) and not serials.cover(ranges, gearbox.serial) { return false }
  @work.all(number => gearbox.done.has(number))
}

pub fn Bulletin.is_due_on(self, gearbox: Gearbox) -> Bool {
  claim result == still_needs(gearbox, self)

  @covers(gearbox) and not @is_met_by(gearbox)
}

// This is for a gearbox that still needs the bulletin. Work on the day of the deadline is in time.
pub fn Bulletin.is_overdue(self, today: Date) -> Bool {
  claim result == is_past_deadline(self, today)

  @comply_by is some(deadline) and today > deadline
}

pub fn Bulletin.is_credited_to(self, gearbox: Gearbox) -> Bool {
  @covers(gearbox) and @is_met_by(gearbox) and not gearbox.done.has(@number)
}

pub type Standing = not_covered | done | credited | outstanding

pub spec fn standing_of(gearbox: Gearbox, bulletin: Bulletin) -> Standing {
  if still_needs(gearbox, bulletin) { return :outstanding }
  if not is_in(bulletin.serials, gearbox.serial) { return :not_covered }
  if gearbox.done.has(bulletin.number) { :done } else { :credited }
}

pub fn Bulletin.standing_on(self, gearbox: Gearbox) -> Standing {
  claim result == standing_of(gearbox, self)

  if not @covers(gearbox) { return :not_covered }
  if gearbox.done.has(@number) { return :done }
  if @is_met_by(gearbox) { :credited } else { :outstanding }
}

pub fn Bulletin.has_parts(self) -> Bool { not @removes.is_empty() or not @fits.is_empty() }

pub fn Bulletin.has_nothing_to_remove(self, parts: Set<Part>) -> Bool {
  not @removes.is_empty() and not @removes.any(part => parts.has(part))
}

pub fn Bulletin.swap_parts(self, edit parts: Set<Part>) {
  claim every part: Part {
    parts.has(part) == (@fits.has(part) or ((old parts).has(part) and not @removes.has(part)))
  }

  for part in @removes { parts.swap_remove(part) }
  for part in @fits { parts.add(part) }
}
