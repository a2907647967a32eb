// A block: a rectangle, and patches that fill it exactly.
import ./geometry { Coordinate, Line, Point, Segment }
import ./polygon { Polygon }

pub type Length = Coordinate where it >= 1

// A patch's position in its block's list.
pub type PatchId = Size

pub data Patch { name: Text, outline: Polygon }

// A straight stretch where two patches meet, with the one that's on each side of it. The segment is
// ascending.
pub data Border { segment: Segment, left: PatchId, right: PatchId }

pub type Block {
  pub readonly width: Length,
  pub readonly height: Length,
  pub readonly patches: List<Patch>,
  pub readonly borders: List<Border>,
}
  // The patches lie inside the block, and their areas total it exactly.
  claim every patch in @patches {
    every corner in patch.outline.corners { corner.x <= @width and corner.y <= @height }
  }
  claim @patches.sum(patch => patch.outline.double_area()) == 2 * @width * @height

pub type Misfit =
  | outside(name: Text, corner: Point)
  | overlap(first: Text, second: Text, along: Segment)
  | unmatched(List<LooseEdge>)

// A stretch of an edge that nothing lies against. With no name, it's the edge of the block.
pub data LooseEdge { name: Text?, segment: Segment }

pub fn Block.new(width: Length, height: Length, take patches: List<Patch>) -> Block {
  for patch in patches {
    if patch.outline.corners.first_where(at => at.x > width or at.y > height) is some(corner) {
      fail Misfit.outside(patch.name, corner)
    }
  }

  borders = match_edges(width, height, patches)
  if patches.sum(patch => patch.outline.double_area()) != 2 * width * height {
    panic("patches whose edges all match fill the block")
  }

  Block { width, height, patches, borders }
}

type Owner = patch(PatchId) | surround

// The owner is to the right of the segment.
data Edge { segment: Segment, owner: Owner }

// A part of a line, from one end of an edge to the next, and what lies on each side of it.
data Stretch { segment: Segment, left: Owner? = none, right: Owner? = none }

// The number of patches that cover a point can only change at an edge. So if every stretch of an
// edge has just one owner on each side, counting the block's surround as an owner, each point of
// the block is covered exactly once.
fn match_edges(width: Length, height: Length, patches: [Patch]) -> List<Border> {
  var borders = List<Border>(), loose = List<LooseEdge>()
  for _, edges in edges_by_line(width, height, patches) {
    for Stretch { segment, left, right } in stretches_of(edges, patches) {
      match (left, right) {
        (some(:patch(left_id)), some(:patch(right_id))) => {
          borders.push(Border { segment, left: left_id, right: right_id })
        }
        (some(owner), none) | (none, some(owner)) => {
          name: Text? = if owner is :patch(id) { patches[id].name } else { none }
          loose.push(LooseEdge { name, segment })
        }
        else => {}
      }
    }
  }

  if not loose.is_empty() { fail Misfit.unmatched(loose) }
  borders
}

fn edges_by_line(width: Length, height: Length, patches: [Patch]) -> Map<Line, List<Edge>> {
  rim = [
    Point { x: 0, y: 0 },
    Point { x: 0, y: height },
    Point { x: width, y: height },
    Point { x: width, y: 0 },
  ]

  var edges = List.filled_by(4, index => Edge {
    segment: Segment { from: rim[index], to: rim[(index + 1) % 4] },
    owner: :surround,
  })

  for id, patch in patches {
    for segment in patch.outline.sides() { edges.push(Edge { segment, owner: :patch(id) }) }
  }

  edges.group_by(edge => edge.segment.line())
}

// The edges all lie along one line.
fn stretches_of(edges: [Edge], patches: [Patch]) -> List<Stretch> {
  var ends = (edges.map(edge => edge.segment.from) + edges.map(edge => edge.segment.to)).sorted()
  ends.dedup()

  var stretches = List.filled_by(ends.size - 1, index => Stretch {
    segment: Segment { from: ends[index], to: ends[index + 1] },
  })

  for edge in edges {
    Segment { from, to } = edge.segment.ascending()
    for index in ends.partition_point(end => end < from)..ends.partition_point(end => end < to) {
      edit stretch = stretches[index]
      along = stretch.segment
      edit side = if edge.segment.is_ascending() { stretch.right } else { stretch.left }
      if side is some(earlier) {
        (:patch(first), :patch(second)) =
          (earlier, edge.owner) else panic("no patch reaches outside the block")
        fail Misfit.overlap(patches[first].name, patches[second].name, along)
      }

      side = edge.owner
    }
  }

  stretches
}
