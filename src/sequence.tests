import ./samples { sample }

fn order_of(published: List<Bulletin>) -> Text? {
  (try arrange(published)).map(step => step.bulletin.number).join(" ")
}

test "bulletins go in the order that they were published" {
  expect order_of([]) == ""
  expect order_of([sample("Z"), sample("A"), sample("M", requires: ["Z"])]) == "Z A M"
}

test "a revision takes the place of the oldest bulletin that it replaces" {
  published: List<Bulletin> = [sample("A"), sample("B"), sample("C"), sample("D")]
  expect order_of(published + [sample("B2", replaces: ["B"])]) == "A B2 C D"
  expect order_of(published + [sample("M", replaces: ["C", "A"])]) == "M B D"
}

test "a revision waits for a newer prerequisite, and so do those that require it" {
  published: List<Bulletin> = [sample("A"), sample("B", requires: ["A"]), sample("C"), sample("D")]
  expect order_of(published + [sample("A2", requires: ["C"], replaces: ["A"])]) == "C A2 B D"
}

test "prerequisites can't form a circle through a revision" {
  published: List<Bulletin> = [sample("A"), sample("B", requires: ["A"])]
  expect order_of(published + [sample("A2", requires: [each("A", "B")], replaces: ["A"])]) == none
}
