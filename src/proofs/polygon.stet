// Facts about outlines that lie to one side of a line.
part of polygon

pub proof fn opposite_sides_are_apart(line: Segment, left: Polygon, right: Polygon, spot: Spot) {
  require line.from != line.to, left.is_left_of(line), right.is_right_of(line)
  claim left.turns_round(spot) == 0 or right.turns_round(spot) == 0

  // The spot is across the line from one of them.
  if spot.is_left_of(line) {
    no_turns_from_across(line, right, spot)
  } else {
    no_turns_from_across(line.reversed(), left, spot)
  }
}

proof fn no_turns_from_across(line: Segment, polygon: Polygon, spot: Spot) {
  require line.from != line.to, spot.is_left_of(line), polygon.is_right_of(line)
  claim polygon.turns_round(spot) == 0

  if polygon.corners.size > 0 { crossings_so_far(line, polygon, polygon.corners.size, spot) }
}

proof fn crossings_so_far(line: Segment, polygon: Polygon, count: Int, spot: Spot) {
  require line.from != line.to, spot.is_left_of(line), polygon.is_right_of(line)
  require 1 <= count <= polygon.corners.size
  claim polygon.edges()[..count].sum(edge => spot.crossing(edge))
    == geometry.height_across(line, polygon.edges()[count - 1].to, spot)
      - geometry.height_across(line, polygon.corners[0], spot)

  geometry.crossing_from_across(line, polygon.edges()[count - 1], spot)
  if count > 1 { crossings_so_far(line, polygon, count - 1, spot) }
}

pub proof fn meeting_is_on_line(line: Segment, one: Polygon, other: Polygon, point: Point) {
  require (one.is_left_of(line) and other.is_right_of(line))
    or (one.is_right_of(line) and other.is_left_of(line))
  require one.passes_through(Spot.at(point)), other.passes_through(Spot.at(point))
  claim line.side_of(point) == 0

  outline_keeps_its_side(line, one, Spot.at(point))
  outline_keeps_its_side(line, other, Spot.at(point))
}

proof fn outline_keeps_its_side(line: Segment, polygon: Polygon, spot: Spot) {
  require polygon.passes_through(spot)
  claim if polygon.is_right_of(line) { spot.side(line) >= 0 }
  claim if polygon.is_left_of(line) { spot.side(line) <= 0 }

  edge = polygon.edges().first_where(each => spot.is_on(each)) else return
  if polygon.is_right_of(line) { geometry.edge_stays_right(line, edge, spot) }
  if polygon.is_left_of(line) {
    // `edge_stays_right` is only about the right of a line, so turn the line round to use it.
    prove line.reversed().side_of(edge.from) >= 0 and line.reversed().side_of(edge.to) >= 0
    geometry.edge_stays_right(line.reversed(), edge, spot)
  }
}

pub proof fn same_line_same_sides(line: Segment, part: Segment, polygon: Polygon) {
  require line.from != line.to, line.side_of(part.from) == 0, line.side_of(part.to) == 0
  require polygon.is_left_of(line) or polygon.is_right_of(line)
  claim polygon.is_left_of(part) or polygon.is_right_of(part)

  right = polygon.corners.first_where(corner => part.side_of(corner) > 0) else return
  left = polygon.corners.first_where(corner => part.side_of(corner) < 0) else return
  geometry.still_opposite(line, part, left, right)
}
