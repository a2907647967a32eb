// Why patches that lie on opposite sides of a seam can only meet on it.
part of plan

proof fn edge_stays_right_of(seam: Segment, edge: Segment, spot: Spot) {
  require is_right_or_on(seam, edge.from), is_right_or_on(seam, edge.to), spot.is_on(edge)
  claim spot.side(seam) > 0 or spot.is_on(seam)

  geometry.edge_stays_right(seam, edge, spot)
  if spot.side(seam) > 0 { return }

  // The edge touches the seam's line at one end, or lies along it.
  if spot.is_at(edge.from) {
    geometry.covered_spot(seam, Segment { from: edge.from, to: edge.from }, spot)
  } else if spot.is_at(edge.to) {
    geometry.covered_spot(seam, Segment { from: edge.to, to: edge.to }, spot)
  } else {
    geometry.covered_spot(seam, edge, spot)
  }
}

spec fn keeps_right(block: Block, piece: [PatchId], seam: Segment) -> Bool {
  every id in piece {
    id < block.patches.size
      and every corner in block.patches[id].outline.corners { is_right_or_on(seam, corner) }
  }
}

proof fn piece_stays_right_of(seam: Segment, block: Block, piece: [PatchId], spot: Spot) {
  require keeps_right(block, piece, seam), reaches(block, piece, spot)
  claim spot.side(seam) > 0 or spot.is_on(seam)

  prove every id in piece {
    every edge in block.patches[id].outline.edges() {
      if spot.is_on(edge) { spot.side(seam) > 0 or spot.is_on(seam) }
    }
  } by {
    edge_stays_right_of(seam, edge, spot)
  }
}

proof fn pieces_meet_only_on(seam: Segment, block: Block, left: [PatchId], right: [PatchId]) {
  require keeps_right(block, left, seam.reversed()), keeps_right(block, right, seam)
  claim every spot: Spot {
    if reaches(block, left, spot) and reaches(block, right, spot) { spot.is_on(seam) }
  } by {
    // Each piece keeps to its own side, except along the seam.
    piece_stays_right_of(seam.reversed(), block, left, spot)
    piece_stays_right_of(seam, block, right, spot)
  }
}

spec fn is_covered_up_to(edges: [Segment], seam: Segment, end: Point) -> Bool {
  seam.from == seam.to or end == seam.ascending().from or every spot: Spot {
    if spot.is_on(seam) and not spot.is_after(end) {
      any edge in edges { spot.is_on(edge) }
    }
  }
}

proof fn edge_covers_more(edges: [Segment], seam: Segment, edge: Segment) {
  require edges.has(edge), seam.covers(edge), is_covered_up_to(edges, seam, edge.ascending().from)
  claim is_covered_up_to(edges, seam, edge.ascending().to)

  if seam.from == seam.to { return }
  prove every spot: Spot {
    if spot.is_on(seam) and not spot.is_after(edge.ascending().to) {
      any each in edges { spot.is_on(each) }
    }
  } by {
    geometry.on_is_in_order(seam, spot)
    if not spot.is_before(edge.ascending().from) { geometry.in_order_is_on(seam, edge, spot) }
  }
}

proof fn made_is_assembled(joins: [Join], count: Size, start: Size, end: Size) {
  require joins.size <= 1 << 48, count <= joins.size, is_made(joins[..count], start, end)
  require every index, join in joins {
    is_made(joins[..index], join.start, join.middle)
      and is_made(joins[..index], join.middle, join.end)
  }

  claim assembles(joins, count, start, end)
  decreases count

  if joins[..count].find_where(join => join.start == start and join.end == end) is some(index) {
    made_is_assembled(joins, index, start, joins[index].middle)
    made_is_assembled(joins, index, joins[index].middle, end)
  }
}
