// Why patches whose edges all match cover each spot of the block once.
//
// What a spot sees of the patches is the sum of its crossings of their edges. Along each line,
// every stretch is run once in each direction, so all the crossings cancel, if the rim's are
// counted too. That leaves the patches with the opposite of the rim's.
part of block

spec fn crossings(edges: [Edge], spot: Spot) -> Int {
  edges.sum(edge => spot.crossing(edge.segment))
}

spec fn excess_at(width: Length, height: Length, patches: [Patch], spot: Spot) -> Int {
  layers_at(patches, spot) - if is_in_block(width, height, spot) { 1 } else { 0 }
}

spec fn cancel_out(edges: [Edge]) -> Bool {
  every spot: Spot { crossings(edges, spot) == 0 }
}

// The crossings of the edges that have been given to these stretches.
spec fn owned_crossings(stretches: [Stretch], spot: Spot) -> Int {
  stretches.sum(stretch => stretch.crossing(spot))
}

spec fn Stretch.crossing(self, spot: Spot) -> Int {
  if (@left is none) == (@right is none) {
    0
  } else if @left is none {
    spot.crossing(@segment)
  } else {
    -spot.crossing(@segment)
  }
}

// The crossing of the part of an edge that runs from its lower end as far as `end`.
spec fn crossing_up_to(edge: Segment, end: Point, spot: Spot) -> Int {
  if edge.is_ascending() {
    spot.crossing(Segment { from: edge.from, to: end })
  } else {
    -spot.crossing(Segment { from: edge.to, to: end })
  }
}

proof fn edge_runs_on(line: Line, edge: Segment, stretch: Segment) {
  require line.has(edge.from), line.has(edge.to), line.has(stretch.from), line.has(stretch.to)
  claim every spot: Spot {
    crossing_up_to(edge, stretch.to, spot)
      == crossing_up_to(edge, stretch.from, spot)
        + if edge.is_ascending() { spot.crossing(stretch) } else { -spot.crossing(stretch) }
  } by {
    geometry.on_one_line(line, edge.ascending().from, stretch.from, stretch.to)
    geometry.crossings_add_up(edge.ascending().from, stretch.from, stretch.to, spot)
  }
}
