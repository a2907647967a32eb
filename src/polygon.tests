import math { tau }
import random
import ./fixtures { points }

test "an outline may go round either way" {
  clockwise = Polygon.new(points("0,0 3,0 0,1"))
  expect clockwise.double_area() == 3
  expect Polygon.new(points("0,1 3,0 0,0")) == clockwise
}

test "repeated points, and points in the middle of a side, aren't corners" {
  square = Polygon.new(points("1,0 2,0 2,0 2,2 0,2 0,1 0,0 1,0"))
  expect square.corners == points("2,0 2,2 0,2 0,0")
}

test "a patch may have an inside corner" {
  expect Polygon.new(points("0,0 2,0 2,1 1,1 1,2 0,2")).double_area() == 6
}

test "an outline with no inside is refused" {
  expect Polygon.new(
    points(each("", "1,1", "1,1 1,1 1,1", "0,0 1,1", "0,0 1,1 2,2"))
  ) fails :too_few_corners
}

test "an outline that crosses, pinches or doubles back is refused" {
  bow_tie = "0,0 2,2 2,0 0,2"
  pinched = "0,0 4,0 4,2 2,0 0,2"
  spike = "0,0 3,0 2,0 2,2"
  twice_round = "0,0 1,0 0,1 0,0 1,0 0,1"
  expect Polygon.new(points(each(bow_tie, pinched, spike, twice_round))) fails :touches_itself
}

// How many times the points go round a place that's on no line between two points of a small grid.
// It's given in eighths of a square, and nudged. This adds up angles, and not crossings.
fn turns_round(corners: [Point], x: Int, y: Int) -> F64 {
  offsets = corners.map(at => (F64(8 * at.x - x) - 0.0137, F64(8 * at.y - y) - 0.00071))
  var angle = 0.0
  for index, (from_x, from_y) in offsets {
    (to_x, to_y) = offsets[(index + 1) % offsets.size]
    angle += (from_x * to_y - from_y * to_x).atan2(from_x * to_x + from_y * to_y)
  }

  (angle / tau).round()
}

// Returns false if the outline is refused.
fn check_outline(drawn: [Point], size: Int) -> Bool {
  polygon = Polygon.new(drawn) catch _ { return false }
  for x in 0..8 * size by 3 {
    for y in 0..8 * size by 3 {
      turns = turns_round(polygon.corners, x, y)
      expect turns == 0.0 or turns == 1.0
      expect turns == turns_round(drawn, x, y).abs()
    }
  }

  // Pick's theorem gives the area from the grid's points that are inside the outline and on it.
  var double_area = -2
  for x in 0..=size {
    for y in 0..=size {
      if polygon.sides().any(side => side.has(Point { x, y })) {
        double_area += 1
      } else if turns_round(polygon.corners, 8 * x, 8 * y) == 1.0 {
        double_area += 2
      }
    }
  }

  expect polygon.double_area() == double_area
  true
}

// The proof that patches don't overlap adds up their turns, so none may go round a place backward.
test "an accepted outline goes round what was drawn just once, and has the right area" {
  var rng = random.new(1), accepted = List<Int>()
  for _ in 0..10_000 {
    drawn = List.filled_by(3 + rng.below(6), _ => Point { x: rng.below(5), y: rng.below(5) })
    if check_outline(drawn, 4) { accepted.push(drawn.size) }
  }

  expect every count in 3..=8 { accepted.count(each => each == count) >= 10 }
}
