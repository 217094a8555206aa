// Short ways to write bulletins, gearboxes and fleets in tests.
import time { Date }
import server/store
import ./bulletin { Bulletin, Gearbox, Number, Numbers, Part, Parts, Release, Releases }
import ./combination { Combination }
import ./fleet { Unit, Units }
import ./plans { Job }
import ./programme { Programme }
import ./sequence
import ./serials { Range, Ranges, Serial }

// It's the day on which a scene starts.
pub const today = Date { year: 2027, month: 3, day: 1 }

pub fn serials(first: Serial, last: Serial) -> Ranges { [Range { first, last }] }

pub fn date(text: Str) -> Date { Date.read(text) else panic("that isn't a date") }

// It covers serials 1 to 100, and changes no part.
pub fn sample(number: Number, requires: Numbers = [], replaces: Numbers = []) -> Bulletin {
  Bulletin { number, title: "A change", serials: serials(1, 100), requires, replaces }
}

pub fn gearbox(serial: Serial, parts: Parts = [], done: Numbers = []) -> Gearbox {
  Gearbox { serial, parts: Set.of(parts), done: Set.of(done) }
}

pub fn swapping(number: Number, removed: Part, fitted: Part) -> Bulletin {
  Bulletin { ..sample(number), removes: [removed], fits: [fitted] }
}

// These are what the overhaul replaces.
pub const original_parts: List<Text> = ["PLATE-1", "SHAFT-1", "SEAL-1", "GEAR-1"]

// SB-1 to SB-5, in which urgent work comes after routine work.
pub fn overhaul() -> List<Bulletin> {
  [
    swapping("SB-1", "PLATE-1", "PLATE-2"),
    Bulletin { ..swapping("SB-2", "SHAFT-1", "SHAFT-2"), comply_by: date("2099-12-31") },
    swapping("SB-3", "SEAL-1", "SEAL-2"),
    Bulletin { ..swapping("SB-4", "GEAR-1", "GEAR-2"), comply_by: date("2099-03-01") },
    Bulletin {
      ..swapping("SB-5", "SEAL-2", "SEAL-3"),
      requires: ["SB-4"],
      comply_by: date("2098-06-30"),
    },
  ]
}

// The second gear change takes off what the first one fits, but doesn't require it.
pub fn first_gear() -> Bulletin { swapping("SB-1", "GEAR-1", "GEAR-2") }
pub fn second_gear() -> Bulletin { swapping("SB-2", "GEAR-2", "GEAR-3") }
pub fn new_seal() -> Bulletin { swapping("SB-3", "SEAL-1", "SEAL-2") }
pub fn new_shaft() -> Bulletin { swapping("SHAFT", "SHAFT-1", "SHAFT-2") }

// It has the serials and parts of all that it replaces.
pub fn revision(number: Number, replaced: [Bulletin], requires: Numbers = []) -> Bulletin {
  Bulletin {
    ..sample(number, requires, replaced.map(each => each.number)),
    serials: replaced.flat_map(each => each.serials),
    removes: replaced.flat_map(each => each.removes),
    fits: replaced.flat_map(each => each.fits),
  }
}

// It releases serials 1 to 100, unless it's given other releases.
pub fn cancellation(
  number: Number,
  replaced: Number,
  releases: Releases = [Release { serials: serials(1, 100), reason: "Not needed" }],
) -> Bulletin {
  Bulletin { ..sample(number, replaces: [replaced]), serials: [], releases }
}

pub fn fretting(parts: Parts) -> Combination { Combination { parts, reason: "They fret" } }

pub fn programme_of(published: List<Bulletin>, forbidden: List<Parts>) -> Programme {
  steps = sequence.arrange(published) else panic("a circle")
  Programme(steps, forbidden.map(parts => fretting(parts)))
}

pub fn operator_of(gearbox: Gearbox) -> Text {
  if gearbox.serial % 2 == 0 { "NORTH" } else { "SOUTH" }
}

pub fn table_of(fleet: [Gearbox]) -> Units {
  var units: Units = store.Table()
  for gearbox in fleet {
    units.insert(gearbox.serial, Unit { operator: operator_of(gearbox), version: "v", gearbox })
  }

  units
}

pub fn numbers_of(jobs: [Job]) -> Text { jobs.map(job => job.number).join(" ") }
