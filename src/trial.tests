import ./bulletin { Credit, Release }
import ./samples { fretting, gearbox, sample, serials, table_of }

fn serials_at_risk(verdict: Verdict) -> List<Int>? {
  :units_at_risk(found) = verdict else return none
  found.units.map(finding => finding.serial)
}

test "a trial finds every unit at risk, even one that the draft doesn't cover" {
  forbidden = [fretting(["GEAR", "SHAFT"])]
  draft = Bulletin { ..sample("A"), fits: ["GEAR"] }
  units = table_of([
    gearbox(1, ["SHAFT"]),
    gearbox(2, ["CASE"]),
    gearbox(100, ["SHAFT"]),
    gearbox(101, ["SHAFT"]),
    gearbox(102, ["GEAR", "SHAFT"]),
  ])
  expect serials_at_risk(judge([draft], 0, forbidden, units).verdict) == [1, 100, 102]
  expect judge(
    [Bulletin { ..draft, serials: serials(1, 200), removes: ["SHAFT"] }],
    0,
    forbidden,
    units,
  ).verdict == :passed
}

test "each draft is checked against the ones before it" {
  (first, second) = (sample("A"), sample("B", requires: ["A"]))
  expect judge([first, second], 0, [], table_of([])).verdict == :passed
  expect judge([second, first], 0, [], table_of([])).verdict
    is :flawed_draft(FlawedDraft { draft: "B", .. })

  circular = sample("A2", requires: ["B"], replaces: ["A"])
  expect judge([first, second, circular], 2, [], table_of([])).verdict == :circular_prerequisites
}

test "a draft's effect says who has work to do, who is credited and who is released" {
  draft = Bulletin {
    ..sample("A2", replaces: ["A"]),
    credits: [Credit { work: ["A"] }],
    releases: [Release { serials: serials(101, 110), reason: "Built right" }],
  }

  units = table_of([gearbox(1), gearbox(2, done: ["A"]), gearbox(101), gearbox(111)])
  expect effect_of([Bulletin { ..sample("A"), serials: serials(1, 110) }], draft, units)
    == Effect { due_on: [1], credited: [2], released: [101] }
}
