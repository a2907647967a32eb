// Why two outlines on opposite sides of a line never go round the same spot.
part of polygon

pub proof fn opposite_sides_are_apart(line: Segment, left: Polygon, right: Polygon, spot: Spot) {
  require line.from != line.to, left.is_left_of(line), right.is_right_of(line)
  claim left.turns_round(spot) == 0 or right.turns_round(spot) == 0

  if spot.is_left_of(line) {
    no_turns_from_across(line, right, spot)
  } else {
    geometry.either_way(line, spot)
    prove every corner in left.corners { line.reversed().side_of(corner) >= 0 } by {
      geometry.either_way(line, Spot.at(corner))
    }

    no_turns_from_across(line.reversed(), left, spot)
  }
}

proof fn no_turns_from_across(line: Segment, polygon: Polygon, spot: Spot) {
  require line.from != line.to, spot.is_left_of(line), polygon.is_right_of(line)
  claim polygon.turns_round(spot) == 0

  if polygon.corners.size > 0 { crossings_so_far(line, polygon, polygon.corners.size, spot) }
}

proof fn crossings_so_far(line: Segment, polygon: Polygon, count: Int, spot: Spot) {
  require line.from != line.to, spot.is_left_of(line), polygon.is_right_of(line)
  require 1 <= count <= polygon.corners.size
  claim polygon.edges()[..count].sum(edge => spot.crossing(edge))
    == geometry.height_across(line, polygon.edges()[count - 1].to, spot)
      - geometry.height_across(line, polygon.corners[0], spot)

  geometry.crossing_from_across(line, polygon.edges()[count - 1], spot)
  if count > 1 { crossings_so_far(line, polygon, count - 1, spot) }
}
