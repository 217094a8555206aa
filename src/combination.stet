// Parts that must never all be in one gearbox.
import json { Json }
import ./bulletin { Part, Parts }
import ./names { Line }

// A combination of one part forbids that part outright.
pub data Combination is Json { parts: Parts, reason: Line }
  where not parts.is_empty(), "must have a part"

pub fn Combination.is_among(self, fitted: Set<Part>) -> Bool {
  claim result == every part in @parts { fitted.has(part) }

  @parts.all(part => fitted.has(part))
}

test "a combination takes all of its parts, whatever else is fitted" {
  combination = Combination { parts: ["GEAR", "SHAFT"], reason: "They fret" }
  expect combination.is_among(Set<Part>.of(["SHAFT", "CASE", "GEAR"]))
  expect not combination.is_among(Set<Part>.of(["SHAFT", "CASE"]))
}
