// Facts about spots and lines.
part of geometry

// Spots are ordered as points are.
pub spec fn Spot.is_after(self, point: Point) -> Bool {
  @x > point.x * @parts or (@x == point.x * @parts and @y > point.y * @parts)
}

pub spec fn Spot.is_before(self, point: Point) -> Bool {
  @x < point.x * @parts or (@x == point.x * @parts and @y < point.y * @parts)
}

pub spec fn Spot.is_at(self, point: Point) -> Bool {
  @x == point.x * @parts and @y == point.y * @parts
}

// Along one line, a segment has all the spots that are in order between its ends.
pub proof fn in_order_is_on(line: Segment, edge: Segment, spot: Spot) {
  require line.from != line.to, spot.side(line) == 0
  require line.side_of(edge.from) == 0, line.side_of(edge.to) == 0
  require not spot.is_before(edge.ascending().from), not spot.is_after(edge.ascending().to)
  claim spot.is_on(edge)

  Segment { from, to } = edge.ascending()
  x = spot.x - from.x * spot.parts
  y = spot.y - from.y * spot.parts
  both_parallel(
    line.to.x - line.from.x,
    line.to.y - line.from.y,
    to.x - from.x,
    to.y - from.y,
    x,
    y,
  )
  if from.x != to.x {
    in_proportion(to.x - from.x, to.y - from.y, x, y, spot.parts)
  }
}

proof fn both_parallel(x: Int, y: Int, first_x: Int, first_y: Int, second_x: Int, second_y: Int) {
  require x != 0 or y != 0
  require x * first_y == y * first_x, x * second_y == y * second_x
  claim first_x * second_y == first_y * second_x
}

proof fn in_proportion(across: Int, down: Int, x: Int, y: Int, parts: Int) {
  require across > 0, 0 <= x <= across * parts, across * y == down * x
  claim is_between(0, y, down * parts)
}

// An edge whose ends are to the right of a line stays there. It can only touch the line at an end,
// unless it lies along it.
pub proof fn edge_stays_right(line: Segment, edge: Segment, spot: Spot) {
  require spot.is_on(edge), line.side_of(edge.from) >= 0, line.side_of(edge.to) >= 0
  claim spot.side(line) >= 0
  claim if spot.side(line) == 0 {
    (line.side_of(edge.from) == 0 or spot.is_at(edge.to))
      and (line.side_of(edge.to) == 0 or spot.is_at(edge.from))
  }

  // The spot's distance from the line is a weighted mean of the distances of the edge's ends.
  Segment { from, to } = edge
  first = line.side_of(from) * spot.parts
  second = line.side_of(to) * spot.parts
  if spot.is_at(from) or spot.is_at(to) { return }
  if from.x != to.x {
    weighted_mean(
      to.x * spot.parts - spot.x,
      first,
      spot.x - from.x * spot.parts,
      second,
      spot.side(line),
    )
  } else {
    // An upright edge takes its weights from the heights.
    weighted_mean(
      to.y * spot.parts - spot.y,
      first,
      spot.y - from.y * spot.parts,
      second,
      spot.side(line),
    )
  }
}

proof fn weighted_mean(first_weight: Int, first: Int, second_weight: Int, second: Int, mean: Int) {
  require (first_weight > 0 and second_weight > 0) or (first_weight < 0 and second_weight < 0)
  require (first_weight + second_weight) * mean == first_weight * first + second_weight * second
  require first >= 0, second >= 0
  claim mean > 0 or (mean == 0 and first == 0 and second == 0)
}

pub proof fn covered_spot(seam: Segment, edge: Segment, spot: Spot) {
  require seam.covers(edge), spot.is_on(edge)
  claim spot.is_on(seam)

  // The spot is on neither side of the seam's line, so it's on that line.
  prove spot.side(seam) == 0 by {
    edge_stays_right(seam, edge, spot)
    edge_stays_right(seam.reversed(), edge, spot)
  }

  // It also has to be within the seam. It's between the edge's ends, which are between the seam's.
  prove is_between(seam.from.x * spot.parts, spot.x, seam.to.x * spot.parts)

  // On an upright seam, only its height shows that the spot isn't past an end.
  prove is_between(seam.from.y * spot.parts, spot.y, seam.to.y * spot.parts)
}

pub proof fn on_is_in_order(segment: Segment, spot: Spot) {
  require spot.is_on(segment)
  claim not spot.is_before(segment.ascending().from) and not spot.is_after(segment.ascending().to)
}

pub spec fn are_in_line(first: Point, second: Point, third: Point) -> Bool {
  Spot.at(third).side(Segment { from: first, to: second }) == 0
}

pub proof fn on_one_line(line: Line, first: Point, second: Point, third: Point) {
  require line.has(first), line.has(second), line.has(third)
  claim are_in_line(first, second, third)

  both_parallel(
    line.step_x,
    line.step_y,
    second.x - first.x,
    second.y - first.y,
    third.x - first.x,
    third.y - first.y,
  )
}

// An edge counts the same when it's broken in two.
pub proof fn crossings_add_up(from: Point, middle: Point, to: Point, spot: Spot) {
  require are_in_line(from, middle, to)
  claim spot.crossing(Segment { from, to: middle }) + spot.crossing(Segment { from: middle, to })
    == spot.crossing(Segment { from, to })

  // The middle point may be before the edge, so that the first part runs backward.
  crossing_reverses(Segment { from, to: middle }, spot)

  // Or it may be past the edge, so that the second part does.
  crossing_reverses(Segment { from: middle, to }, spot)

  // Two of the three points are on the same side of the spot's level.
  if spot.is_above(middle) == spot.is_above(to) {
    same_crossing(from, middle, to, spot)
  } else if spot.is_above(from) == spot.is_above(to) {
    same_crossing(middle, from, to, spot)
  } else {
    same_crossing(to, from, middle, spot)
  }
}

pub proof fn crossing_reverses(edge: Segment, spot: Spot) {
  claim spot.crossing(edge.reversed()) == -spot.crossing(edge)
}

proof fn same_crossing(from: Point, first: Point, second: Point, spot: Spot) {
  require are_in_line(from, first, second), spot.is_above(first) == spot.is_above(second)
  claim spot.crossing(Segment { from, to: first }) == spot.crossing(Segment { from, to: second })

  if spot.is_above(from) == spot.is_above(first) { return }
  same_sign(
    second.y - from.y,
    spot.side(Segment { from, to: first }),
    first.y - from.y,
    spot.side(Segment { from, to: second }),
  )
}

proof fn same_sign(first_weight: Int, first: Int, second_weight: Int, second: Int) {
  require (first_weight > 0 and second_weight > 0) or (first_weight < 0 and second_weight < 0)
  require first_weight * first == second_weight * second
  claim (first > 0) == (second > 0) and (first < 0) == (second < 0)
}

// A spot on the line counts as being just east of it, or just below a level one, as in `crossing`.
pub spec fn Spot.is_left_of(self, line: Segment) -> Bool {
  Segment { from, to } = line
  @side(line) < 0 or (@side(line) == 0 and (to.y > from.y or (to.y == from.y and to.x < from.x)))
}

// How an edge counts for a spot that's across a line from it depends only on the heights of its
// ends.
pub spec fn height_across(line: Segment, point: Point, spot: Spot) -> Int {
  if line.to.y < line.from.y and spot.is_above(point) { 1 } else { 0 }
}

pub proof fn crossing_from_across(line: Segment, edge: Segment, spot: Spot) {
  require line.from != line.to, spot.is_left_of(line)
  require line.side_of(edge.from) >= 0, line.side_of(edge.to) >= 0
  claim spot.crossing(edge)
    == height_across(line, edge.to, spot) - height_across(line, edge.from, spot)

  if spot.is_above(edge.from) == spot.is_above(edge.to) { return }

  // An edge that goes up is a descent, walked backward.
  descent_from_across(line, if spot.is_above(edge.to) { edge } else { edge.reversed() }, spot)
}

proof fn descent_from_across(line: Segment, edge: Segment, spot: Spot) {
  require line.from != line.to, spot.is_left_of(line)
  require line.side_of(edge.from) >= 0, line.side_of(edge.to) >= 0
  require not spot.is_above(edge.from), spot.is_above(edge.to)
  claim (spot.side(edge) > 0) == (line.to.y < line.from.y) and line.to.y != line.from.y

  Segment { from, to } = edge
  if line.to.y == line.from.y {
    across_level_line(line, from, spot)
    across_level_line(line, to, spot)
    return
  }

  first = (to.y * spot.parts - spot.y) * line.side_of(from)
  second = (spot.y - from.y * spot.parts) * line.side_of(to)
  prove to.y > from.y and first >= 0 and second >= 0
  prove (to.y - from.y) * spot.side(line)
    == first + second + (line.to.y - line.from.y) * spot.side(edge)
}

// A spot can't be level with an edge that's across a level line from it.
proof fn across_level_line(line: Segment, point: Point, spot: Spot) {
  require line.from != line.to,
    line.from.y == line.to.y,
    spot.is_left_of(line),
    line.side_of(point) >= 0
  claim spot.is_above(point) == (line.from.x < line.to.x)

  prove spot.is_above(line.from) == (line.from.x < line.to.x)
}

pub proof fn in_line_with_segment(line: Segment, part: Segment, point: Point) {
  require line.from != line.to,
    line.side_of(part.from) == 0,
    line.side_of(part.to) == 0,
    line.side_of(point) == 0
  claim part.side_of(point) == 0
}

pub proof fn still_opposite(line: Segment, part: Segment, left: Point, right: Point) {
  require line.from != line.to, line.side_of(part.from) == 0, line.side_of(part.to) == 0
  require part.side_of(left) < 0, part.side_of(right) > 0
  claim (line.side_of(left) < 0 and line.side_of(right) > 0)
    or (line.side_of(left) > 0 and line.side_of(right) < 0)

  // The segments share a line, so they measure a point's distance from it in different units.
  sides_in_proportion(line, part, left)

  // The same ratio converts the other point's distance, so both signs flip or neither does.
  sides_in_proportion(line, part, right)
  is_upright = line.from.x == line.to.x
  scaled_signs_differ(
    if is_upright { line.to.y - line.from.y } else { line.to.x - line.from.x },
    if is_upright { part.to.y - part.from.y } else { part.to.x - part.from.x },
    part.side_of(left),
    part.side_of(right),
    line.side_of(left),
    line.side_of(right),
  )
}

proof fn scaled_signs_differ(
  scale: Int,
  other_scale: Int,
  low: Int,
  high: Int,
  first: Int,
  second: Int,
) {
  require scale != 0, low < 0, high > 0
  require scale * low == other_scale * first, scale * high == other_scale * second
  claim (first < 0 and second > 0) or (first > 0 and second < 0)
}

proof fn sides_in_proportion(line: Segment, part: Segment, point: Point) {
  require line.side_of(part.from) == 0, line.side_of(part.to) == 0
  claim (line.to.x - line.from.x) * part.side_of(point)
    == (part.to.x - part.from.x) * line.side_of(point)
  claim (line.to.y - line.from.y) * part.side_of(point)
    == (part.to.y - part.from.y) * line.side_of(point)
}
