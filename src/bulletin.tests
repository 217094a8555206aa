import ./samples { gearbox, sample }

test "a bulletin is due on the gearboxes that it covers, until it's done" {
  expect sample("A").is_due_on(gearbox(100))
  expect not sample("A").is_due_on(gearbox(101))
  expect not sample("A").is_due_on(gearbox(1, done: ["A"]))
}

test "earlier work counts for nothing unless the revision credits it" {
  revision = sample("A3", replaces: ["A2"])
  expect revision.is_due_on(gearbox(1, done: ["A1", "A2"]))

  crediting = Bulletin { ..revision, credits: [Credit { work: ["A2"] }] }
  expect not crediting.is_due_on(gearbox(1, done: ["A2"]))
  expect crediting.is_due_on(gearbox(1, done: ["A1"]))
}

test "a credit takes all of its work, on one of its serials" {
  credit = Credit { work: ["A", "B"], serials: samples.serials(1, 50) }
  merged = Bulletin { ..sample("M", replaces: ["A", "B"]), credits: [credit] }
  expect merged.is_met_by(gearbox(50, done: ["B", "A"]))
  expect not merged.is_met_by(gearbox(51, done: ["B", "A"]))
  expect not merged.is_met_by(gearbox(50, done: [each("A", "B")]))
}

test "parts come off if they're there, and then the new ones go on" {
  var parts = Set<Part>.of(["OLD", "SEAL", "CASE"])
  bulletin = Bulletin { ..sample("A"), removes: ["OLD", "OLDER", "SEAL"], fits: ["NEW", "SEAL"] }
  bulletin.swap_parts(edit parts)
  expect parts.keys().sorted() == ["CASE", "NEW", "SEAL"]
}
