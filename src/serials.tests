fn range(first: Serial, last: Serial) -> Range { Range { first, last } }

test "a range includes both of its ends" {
  expect cover([range(5, 9)], each(5, 9)) and not cover([range(5, 9)], each(4, 10))
}

test "ranges that touch or overlap leave no gap, in any order" {
  expect find_gap([range(1, 100)], [range(51, 100), range(1, 50)]) == none
  expect find_gap([range(1, 100)], [range(1, 10), range(40, 200), range(0, 60)]) == none
  expect find_gap([range(0, 999_999_999_999)], [range(0, 999_999_999_999)]) == none
}

test "a gap runs up to the next serial that's kept" {
  expect find_gap([range(1, 100)], [range(1, 49), range(51, 100)]) == range(50, 50)
  expect find_gap([range(1, 100)], [range(90, 95), range(1, 9), range(30, 40)]) == range(10, 29)
  expect find_gap([range(1, 5), range(8, 9)], [range(1, 7)]) == range(8, 9)
  expect find_gap([range(1, 100)], []) == range(1, 100)
}

test "ranges overlap if they share even one serial" {
  expect overlap([range(1, 5)], [range(9, 9), range(5, 6)])
  expect not overlap([range(1, 5), range(7, 8)], [range(6, 6)])
}

test "very many ranges are compared in good time" {
  (even, odd) = (
    List.filled_by(100_000, n => range(2 * n, 2 * n)).reversed(),
    List.filled_by(100_000, n => range(2 * n + 1, 2 * n + 1)),
  )
  expect not overlap(even, odd)
  expect overlap(even, odd + [range(199_998, 199_998)])
}
