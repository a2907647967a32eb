// Why patches that lie on opposite sides of a seam can only meet on it.
part of plan

proof fn opposite_sides_meet_on_seam(seam: Segment, left: Polygon, right: Polygon) {
  require every corner in left.corners { is_right_or_on(seam.reversed(), corner) }
  require every corner in right.corners { is_right_or_on(seam, corner) }
  claim meet_only_on(seam, left, right) and meet_only_on(seam, right, left)

  prove every corner in left.corners {
    every from in right.corners {
      every to in right.corners {
        if Segment { from, to }.has(corner) { seam.has(corner) }
      }
    }
  } by {
    corner_meets_edge(seam, seam.reversed(), Segment { from, to }, corner)
  }

  prove every corner in right.corners {
    every from in left.corners {
      every to in left.corners {
        if Segment { from, to }.has(corner) { seam.has(corner) }
      }
    }
  } by {
    corner_meets_edge(seam.reversed(), seam, Segment { from, to }, corner)
  }
}

proof fn corner_meets_edge(seam: Segment, opposite: Segment, edge: Segment, corner: Point) {
  require opposite.from == seam.to, opposite.to == seam.from
  require is_right_or_on(seam, edge.from), is_right_or_on(seam, edge.to)
  require is_right_or_on(opposite, corner)
  claim if edge.has(corner) { seam.has(corner) and opposite.has(corner) }

  if edge.has(corner) { edge_stays_right_of(seam, edge, corner) }
}

proof fn edge_stays_right_of(seam: Segment, edge: Segment, point: Point) {
  require is_right_or_on(seam, edge.from), is_right_or_on(seam, edge.to), edge.has(point)
  claim is_right_or_on(seam, point)

  // The point's distance from the seam is a weighted mean of the distances of the edge's ends.
  Segment { from, to } = edge
  if point == from or point == to { return }
  if from.x != to.x {
    prove point.x != from.x and point.x != to.x
    weighted_mean(
      to.x - point.x,
      seam.side_of(from),
      point.x - from.x,
      seam.side_of(to),
      seam.side_of(point),
    )
  }
}

proof fn weighted_mean(first_weight: Int, first: Int, second_weight: Int, second: Int, mean: Int) {
  require (first_weight > 0 and second_weight > 0) or (first_weight < 0 and second_weight < 0)
  require (first_weight + second_weight) * mean == first_weight * first + second_weight * second
  require first >= 0, second >= 0
  claim mean > 0 or (mean == 0 and first == 0 and second == 0)
}
