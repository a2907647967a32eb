import ./fixtures { points }

test "an outline may go round either way" {
  clockwise = Polygon.new(points("0,0 3,0 0,1"))
  expect clockwise.double_area() == 3
  expect Polygon.new(points("0,1 3,0 0,0")) == clockwise
}

test "repeated points, and points in the middle of a side, aren't corners" {
  square = Polygon.new(points("1,0 2,0 2,0 2,2 0,2 0,1 0,0 1,0"))
  expect square.corners == points("2,0 2,2 0,2 0,0")
}

test "a patch may have an inside corner" {
  expect Polygon.new(points("0,0 2,0 2,1 1,1 1,2 0,2")).double_area() == 6
}

test "an outline with no inside is refused" {
  expect Polygon.new(
    points(each("", "1,1", "1,1 1,1 1,1", "0,0 1,1", "0,0 1,1 2,2"))
  ) fails :too_few_corners
}

test "an outline that crosses, pinches or doubles back is refused" {
  bow_tie = "0,0 2,2 2,0 0,2"
  pinched = "0,0 4,0 4,2 2,0 0,2"
  spike = "0,0 3,0 2,0 2,2"
  twice_round = "0,0 1,0 0,1 0,0 1,0 0,1"
  expect Polygon.new(points(each(bow_tie, pinched, spike, twice_round))) fails :touches_itself
}
