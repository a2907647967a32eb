// The outline of one patch.
import ./geometry { Point, Segment, Spot }

part proofs/polygon

// The outline never touches itself. It runs clockwise, so that the inside is to the right of every
// side, and it turns at every corner.
pub type Polygon { pub readonly corners: List<Point> }

pub table ShapeError | message: Str {
  too_few_corners    | "needs at least three corners"
  touches_itself     | "has an outline that crosses or touches itself"
}

// The points may go round either way. They may repeat the first point at the end, and may include
// points in the middle of a side.
pub fn Polygon.new(points: [Point]) -> Polygon {
  var distinct = copy points
  distinct.dedup()
  if distinct.size > 1 and distinct.first() == distinct.last() { _ = distinct.pop() }

  var corners = List<Point>()
  for index, point in distinct {
    if not shortcut_past(distinct, index).has(point) { corners.push(point) }
  }

  if corners.size < 3 { fail ShapeError.too_few_corners }
  if touches_itself(corners) { fail ShapeError.touches_itself }
  if signed_double_area(corners) < 0 { corners.reverse() }
  Polygon { corners }
}

pub fn Polygon.sides(self) -> List<Segment> {
  claim result == @edges()

  sides_of(@corners)
}

// For claims: the segment from each corner to the next, and from the last to the first.
pub spec fn Polygon.edges(self) -> [Segment] {
  range_list(0, @corners.size).map(index => Segment {
    from: @corners[index],
    to: @corners[if index + 1 < @corners.size { index + 1 } else { 0 }],
  })
}

pub spec fn Polygon.passes_through(self, spot: Spot) -> Bool {
  any edge in @edges() { spot.is_on(edge) }
}

// The number of times that the outline goes round the spot, clockwise.
pub spec fn Polygon.turns_round(self, spot: Spot) -> Int {
  @edges().sum(edge => spot.crossing(edge))
}

// A polygon that only touches the segment's line is still on one side of it.
pub spec fn Polygon.is_left_of(self, segment: Segment) -> Bool {
  every corner in @corners { Spot.at(corner).side(segment) <= 0 }
}

pub spec fn Polygon.is_right_of(self, segment: Segment) -> Bool {
  every corner in @corners { Spot.at(corner).side(segment) >= 0 }
}

pub fn Polygon.lies_across(self, line: Segment) -> Bool {
  claim result == (not @is_left_of(line) and not @is_right_of(line))

  @corners.any(corner => line.side_of(corner) > 0)
    and @corners.any(corner => line.side_of(corner) < 0)
}

// Twice the area is always a whole number.
pub fn Polygon.double_area(self) -> Int { signed_double_area(@corners) }

// Returns the first corner that points into the polygon, or none if it's convex.
pub fn Polygon.inside_corner(self) -> Point? {
  for index, corner in @corners {
    if shortcut_past(@corners, index).side_of(corner) > 0 { return corner }
  }

  none
}

pub fn sides_of(corners: [Point]) -> List<Segment> {
  List.filled_by(corners.size, index => Segment {
    from: corners[index],
    to: corners[(index + 1) % corners.size],
  })
}

// Returns the segment from the corner before this one to the corner after it.
fn shortcut_past(corners: [Point], index: Int) -> Segment {
  Segment {
    from: corners[(index - 1).floor_mod(corners.size)],
    to: corners[(index + 1) % corners.size],
  }
}

fn touches_itself(corners: [Point]) -> Bool {
  sides = sides_of(corners)
  for index, side in sides {
    // Neighboring sides share a corner, and only touch elsewhere if the outline doubles back.
    if shortcut_past(corners, index).side_of(side.from) == 0 { return true }

    end = if index == 0 { sides.size - 1 } else { sides.size }
    for other in index + 2..end {
      if side.touches(sides[other]) { return true }
    }
  }

  false
}

// This is the shoelace formula, which is positive for a clockwise outline.
fn signed_double_area(corners: [Point]) -> Int {
  sides_of(corners).sum(side => side.from.x * side.to.y - side.to.x * side.from.y)
}
