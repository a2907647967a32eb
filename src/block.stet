// A block: a rectangle, and patches that fill it exactly.
import ./geometry { Coordinate, Line, Point, Segment, Spot }
import ./polygon { Polygon }

part proofs/block

pub type Length = Coordinate where it >= 1

// A patch's position in its block's list.
pub type PatchId = Size

pub data Patch { name: Text, outline: Polygon }

// A straight stretch where two patches meet, with the one that's on each side of it. The segment is
// ascending.
pub data Border { segment: Segment, left: PatchId, right: PatchId }

pub type Block {
  pub readonly width: Length,
  pub readonly height: Length,
  pub readonly patches: List<Patch>,
  pub readonly borders: List<Border>,
}
  // The patches lie inside the block, and their areas total it exactly.
  claim every patch in @patches {
    every corner in patch.outline.corners { corner.x <= @width and corner.y <= @height }
  }
  claim @patches.sum(patch => patch.outline.double_area()) == 2 * @width * @height

  // There's no gap and no overlap.
  claim cover_once(@width, @height, @patches)

// Between them, the outlines go round each spot of the block just once, and round no other spot.
pub spec fn cover_once(width: Length, height: Length, patches: [Patch]) -> Bool {
  every spot: Spot {
    layers_at(patches, spot) == if is_in_block(width, height, spot) { 1 } else { 0 }
  }
}

pub spec fn layers_at(patches: [Patch], spot: Spot) -> Int {
  patches.sum(patch => patch.outline.turns_round(spot))
}

pub spec fn is_in_block(width: Length, height: Length, spot: Spot) -> Bool {
  0 <= spot.x < width * spot.parts and 0 <= spot.y < height * spot.parts
}

pub type Misfit =
  | outside(name: Text, corner: Point)
  | overlap(first: Text, second: Text, along: Segment)
  | unmatched(List<LooseEdge>)

// A stretch of an edge that nothing lies against. With no name, it's the edge of the block.
pub data LooseEdge { name: Text?, segment: Segment }

pub fn Block.new(width: Length, height: Length, take patches: List<Patch>) -> Block {
  // The block is the one that was drawn, with no patch dropped, added or changed to make it fit.
  claim if succeeds {
    result.width == width and result.height == height and result.patches == old patches
  }

  for patch in patches {
    if patch.outline.corners.first_where(at => at.x > width or at.y > height) is some(corner) {
      fail Misfit.outside(patch.name, corner)
    }
  }

  borders = match_edges(width, height, patches)
  if patches.sum(patch => patch.outline.double_area()) != 2 * width * height {
    panic("patches whose edges all match fill the block")
  }

  Block { width, height, patches, borders }
}

type Owner = patch(PatchId) | surround

// The owner is to the right of the segment.
type Edge { segment: Segment, line: Line, owner: Owner }
  claim @line.has(@segment.from) and @line.has(@segment.to)

fn Edge.new(segment: Segment, owner: Owner) -> Edge {
  Edge { segment, line: segment.line(), owner }
}

// A part of a line, from one end of an edge to the next, and what lies on each side of it.
data Stretch { segment: Segment, left: Owner? = none, right: Owner? = none }

// The number of patches that cover a point can only change at an edge. So if every stretch of an
// edge has just one owner on each side, counting the block's surround as an owner, each point of
// the block is covered exactly once.
fn match_edges(width: Length, height: Length, patches: [Patch]) -> List<Border> {
  claim if succeeds { cover_once(width, height, patches) }

  var borders = List<Border>(), loose = List<LooseEdge>()
  lines = by_line(edges_of(width, height, patches))
  for _, edges in lines {
    invariant every each, group in lines {
      _rest.has(each) or not loose.is_empty() or cancel_out(group)
    }

    stretches = stretches_of(edges, patches)
    spec was_tight = loose.is_empty()
    for index, Stretch { segment, left, right } in stretches {
      invariant if loose.is_empty() {
        was_tight and every stretch in stretches[..index] {
          (stretch.left is none) == (stretch.right is none)
        }
      }

      match (left, right) {
        (some(:patch(left_id)), some(:patch(right_id))) => {
          borders.push(Border { segment, left: left_id, right: right_id })
        }
        (some(owner), none) | (none, some(owner)) => {
          name: Text? = if owner is :patch(id) { patches[id].name } else { none }
          loose.push(LooseEdge { name, segment })
        }
        else => {}
      }
    }
  }

  if not loose.is_empty() { fail Misfit.unmatched(loose) }
  borders
}

// Returns the edges of the patches, and those of the surround.
fn edges_of(width: Length, height: Length, patches: [Patch]) -> List<Edge> {
  claim every spot: Spot {
    crossings(result, spot) == excess_at(width, height, patches, spot)
  }

  rim = [
    Point { x: 0, y: 0 },
    Point { x: 0, y: height },
    Point { x: width, y: height },
    Point { x: width, y: 0 },
  ]

  var edges = List.filled_by(
    4,
    index => Edge(Segment { from: rim[index], to: rim[(index + 1) % 4] }, :surround),
  )

  for id, patch in patches {
    invariant every spot: Spot {
      crossings(edges, spot) == excess_at(width, height, patches[..id], spot)
    }

    edges.append(patch.outline.sides().map(segment => Edge(segment, :patch(id))))
  }

  edges
}

fn by_line(edges: [Edge]) -> Map<Line, List<Edge>> {
  claim every line, group in result {
    every edge in group { edge.line == line }
  }

  claim every spot: Spot {
    result.entry_list().sum(entry => crossings(entry.value, spot)) == crossings(edges, spot)
  }

  lines = edges.group_by(edge => edge.line)
  prove every spot: Spot {
    lines.entry_list().sum(entry => crossings(entry.value, spot)) == crossings(edges, spot)
  } by {
    sum_by_groups(edges, edge => edge.line, lines, edge => spot.crossing(edge.segment))
  }

  lines
}

fn stretches_of(edges: [Edge], patches: [Patch]) -> List<Stretch> {
  proved require every edge in edges { edge.line == edges[0].line }
  claim if succeeds {
    every spot: Spot { owned_crossings(result, spot) == crossings(edges, spot) }
  }

  var ends = (edges.map(edge => edge.segment.from) + edges.map(edge => edge.segment.to)).sorted()
  ends.dedup()

  var stretches = List.filled_by(ends.size - 1, index => Stretch {
    segment: Segment { from: ends[index], to: ends[index + 1] },
  })

  prove every end in ends { edges[0].line.has(end) }
  for done, edge in edges {
    invariant every spot: Spot {
      owned_crossings(stretches, spot) == crossings(edges[..done], spot)
    }

    Segment { from, to } = edge.segment.ascending()
    prove ends.has(from) and ends.has(to)
    start = ends.partition_point(end => end < from)
    stop = ends.partition_point(end => end < to)
    prove start < ends.size and ends[start] == from
    prove stop < ends.size and ends[stop] == to
    prove start <= stop
    for index in start..stop {
      invariant every spot: Spot {
        owned_crossings(stretches, spot)
          == crossings(edges[..done], spot) + crossing_up_to(edge.segment, ends[index], spot)
      }

      proof edge_runs_on(edge.line, edge.segment, stretches[index].segment)
      edit stretch = stretches[index]
      along = stretch.segment
      edit side = if edge.segment.is_ascending() { stretch.right } else { stretch.left }
      if side is some(earlier) {
        (:patch(first), :patch(second)) =
          (earlier, edge.owner) else panic("no patch reaches outside the block")
        fail Misfit.overlap(patches[first].name, patches[second].name, along)
      }

      side = edge.owner
    }
  }

  stretches
}
