import ./fixtures { segment }

type Small = Int where 0 <= it <= 4

test "segments have the same line exactly when they're in line" (ends: [Small; 8]) {
  first = segment(ends[0], ends[1], ends[2], ends[3])
  second = segment(ends[4], ends[5], ends[6], ends[7])
  if first.from == first.to or second.from == second.to { return }

  are_in_line = first.side_of(second.from) == 0 and first.side_of(second.to) == 0
  expect (first.line() == second.line()) == are_in_line
  expect first.line() == first.reversed().line()
}

test "y runs down the page, so below is to the right of an eastward walk" {
  expect segment(0, 1, 5, 1).side_of(Point { x: 9, y: 2 }) > 0
  expect segment(0, 1, 5, 1).side_of(Point { x: 9, y: 0 }) < 0
}

test "segments touch where they cross, meet or overlap" {
  diagonal = segment(0, 0, 4, 4)
  expect diagonal.touches(segment(0, 4, 4, 0))
  expect diagonal.touches(segment(2, 2, 4, 0))
  expect diagonal.touches(segment(1, 1, 2, 2))
  expect not diagonal.touches(segment(5, 5, 6, 6))
  expect not diagonal.touches(segment(3, 1, 4, 0))
}
