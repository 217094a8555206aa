import ./samples { sample }

test "a number leads to its latest revision" {
  published: List<Bulletin> = [
    sample("A1"),
    sample("B"),
    sample("A2", replaces: ["A1"]),
    sample("M", replaces: ["A2", "B"]),
    sample("C"),
  ]
  expect latest(published, each("A1", "A2", "B", "M")) == "M"
  expect latest(published, "C") == "C"
}
