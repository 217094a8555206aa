// Short ways to write bulletins and gearboxes in tests.
import ./bulletin { Bulletin, Gearbox, Number, Numbers, Parts }
import ./serials { Range, Ranges, Serial }

pub fn serials(first: Serial, last: Serial) -> Ranges { [Range { first, last }] }

// It covers serials 1 to 100, and changes no part.
pub fn sample(number: Number, requires: Numbers = [], replaces: Numbers = []) -> Bulletin {
  Bulletin { number, title: "A change", serials: serials(1, 100), requires, replaces }
}

pub fn gearbox(serial: Serial, parts: Parts = [], done: Numbers = []) -> Gearbox {
  Gearbox { serial, parts: Set.of(parts), done: Set.of(done) }
}
