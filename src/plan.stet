// A sewing order, and the check that decides whether one is right. The search only proposes an
// order. The check works from the patches' outlines, and not from the borders that the search uses.
import ./block { Block, PatchId }
import ./geometry { Point, Segment, Spot }
import ./polygon

part proofs/plan, proofs/tangles

// Patches that are sewn onto one paper, in order. `seams[i]` adds `patches[i + 1]`, which is to the
// right of it.
pub data Section { patches: List<PatchId>, seams: List<Segment> }
  where patches.size == seams.size + 1

// Joins the piece that's made of sections `start..middle` to the one that's made of `middle..end`,
// which is to the right of the seam.
pub data Join { start: Size, middle: Size, end: Size, seam: Segment } where start < middle < end

pub type Plan { pub readonly sections: List<Section>, pub readonly joins: List<Join> }

// This is the only way to make a Plan. It returns none if the order can't be sewn.
pub fn Plan.checked(block: Block, sections: [Section], joins: [Join]) -> Plan? {
  claim if result is some(plan) { plan.sections == sections and plan.joins == joins }

  // Every patch is sewn in exactly once, every step is one straight seam that's the whole border of
  // its two pieces, and the joins end in one piece. `is_sewable` shares no code with the check.
  claim if result is not none { is_sewable(block, sections, joins) }

  // A block's outlines go round each spot once between them. So this leaves each spot in one patch,
  // whatever their shapes.
  claim if result is not none { are_apart(block) } by {
    sewn_patches_are_apart(block, sections, joins)
  }

  is_right = uses_each_once(patches_in(sections), block.patches.size)
    and makes_one_piece(sections.size, joins)
    and sections.all(section => can_sew_section(block, section))
    and joins.all(join => can_sew_join(block, sections, join))
  if is_right { Plan { sections, joins } } else { none }
}

// Every patch is used once, each step is one straight seam, and the joins end in one piece.
pub spec fn is_sewable(block: Block, sections: [Section], joins: [Join]) -> Bool {
  piece_of(sections).size == block.patches.size
    and (every id in 0..block.patches.size { piece_of(sections).count_of(id) == 1 })
    and (every section in sections { is_one_paper(block, section) })
    and (every join in joins { is_straight_join(block, sections, join) })
    and joins.size == sections.size - 1
    and assembles(joins, joins.size, 0, sections.size)
}

pub spec fn piece_of(sections: [Section]) -> [PatchId] {
  sections.flat_map(section => section.patches)
}

pub spec fn is_one_paper(block: Block, section: Section) -> Bool {
  every index, seam in section.seams {
    is_seam_between(block, section.patches[..index + 1], [section.patches[index + 1]], seam)
  }
}

pub spec fn is_straight_join(block: Block, sections: [Section], join: Join) -> Bool {
  join.end <= sections.size
    and is_seam_between(
      block,
      piece_of(sections[join.start..join.middle]),
      piece_of(sections[join.middle..join.end]),
      join.seam,
    )
}

// The first `count` joins make one piece of the sections `start..end`.
pub spec fn assembles(joins: [Join], count: Int, start: Int, end: Int) -> Bool {
  decreases count

  end == start + 1 or any index in 0..min(count, joins.size) {
    joins[index].start == start
      and joins[index].end == end
      and assembles(joins, index, start, joins[index].middle)
      and assembles(joins, index, joins[index].middle, end)
  }
}

spec fn are_apart(block: Block) -> Bool {
  every first in 0..block.patches.size {
    every second in 0..first {
      every spot: Spot {
        block.patches[first].outline.turns_round(spot) == 0
          or block.patches[second].outline.turns_round(spot) == 0
      }
    }
  }
}

// A tangle is a group of several patches that no straight line divides.
pub spec fn is_tangle(block: Block, group: [PatchId]) -> Bool {
  group.size >= 2
    and group[0] != group[1]
    and (every id in group { id < block.patches.size })
    and every line: Segment { not divides(block, group, line) }
}

// The line crosses none of the group's patches, and has some of them on each side.
pub spec fn divides(block: Block, group: [PatchId], line: Segment) -> Bool {
  line.from != line.to
    and (every id in group { lies_left(block, id, line) or lies_right(block, id, line) })
    and any one in group {
      any other in group {
        one != other and lies_left(block, one, line) and lies_right(block, other, line)
      }
    }
}

pub spec fn lies_left(block: Block, id: PatchId, line: Segment) -> Bool {
  id < block.patches.size and block.patches[id].outline.is_left_of(line)
}

pub spec fn lies_right(block: Block, id: PatchId, line: Segment) -> Bool {
  id < block.patches.size and block.patches[id].outline.is_right_of(line)
}

fn patches_in(sections: [Section]) -> List<PatchId> {
  claim result == piece_of(sections)

  sections.flat_map(section => section.patches)
}

fn uses_each_once(used: [PatchId], patch_count: Size) -> Bool {
  claim if result {
    used.size == patch_count and every id in 0..patch_count { used.count_of(id) == 1 }
  }

  used.size == patch_count and every id in 0..patch_count { used.count(each => each == id) == 1 }
}

// Each join takes two pieces that exist by then, and the last one makes the whole block. That needs
// a join between every two sections, so there's none to spare for using a piece twice.
fn makes_one_piece(section_count: Size, joins: [Join]) -> Bool {
  claim if result {
    joins.size == section_count - 1 and assembles(joins, joins.size, 0, section_count)
  } by {
    if result { made_is_assembled(joins, joins.size, 0, section_count) }
  }

  joins.size + 1 == section_count
    and is_made(joins, 0, section_count)
    and every index, join in joins {
      is_made(joins[..index], join.start, join.middle)
        and is_made(joins[..index], join.middle, join.end)
    }
}

fn is_made(done: [Join], start: Size, end: Size) -> Bool {
  end == start + 1 or done.any(join => join.start == start and join.end == end)
}

fn can_sew_section(block: Block, section: Section) -> Bool {
  claim if result { is_one_paper(block, section) }

  every index, seam in section.seams {
    is_whole_border(block, section.patches[..index + 1], [section.patches[index + 1]], seam)
  }
}

fn can_sew_join(block: Block, sections: [Section], join: Join) -> Bool {
  claim if result { is_straight_join(block, sections, join) }

  left = patches_in(sections[join.start..join.middle])
  right = patches_in(sections[join.middle..join.end])
  is_whole_border(block, left, right, join.seam)
}

fn is_whole_border(block: Block, left: [PatchId], right: [PatchId], seam: Segment) -> Bool {
  // The seam is the whole of the pieces' shared border, and no more than that.
  claim if result { is_seam_between(block, left, right, seam) } by {
    if result { pieces_meet_only_on(seam, block, left, right) }
  }

  seam.from != seam.to
    and stays_right_of(block, left, seam.reversed())
    and stays_right_of(block, right, seam)
    and runs_along(block, left, seam.reversed())
    and runs_along(block, right, seam)
}

// The piece doesn't cross the seam's line, and reaches that line only within the seam.
fn stays_right_of(block: Block, piece: [PatchId], seam: Segment) -> Bool {
  piece.all(id => {
    block.patches[id].outline.corners.all(corner => { is_right_or_on(seam, corner) })
  })
}

fn is_right_or_on(seam: Segment, point: Point) -> Bool {
  seam.side_of(point) > 0 or seam.has(point)
}

// The piece's edges lead from one end of the seam to the other. Adding up their lengths
// would be wrong if patches overlapped.
fn runs_along(block: Block, piece: [PatchId], seam: Segment) -> Bool {
  claim every spot: Spot {
    if result and seam.from != seam.to and spot.is_on(seam) { reaches(block, piece, spot) }
  }

  edges = edges_within(block, piece, seam).sorted_by(edge => edge.ascending().from)
  is_chain_along(edges, seam)
}

fn edges_within(block: Block, piece: [PatchId], seam: Segment) -> List<Segment> {
  claim every edge in result { seam.covers(edge) and has_edge(block, piece, edge) }

  var edges = List<Segment>()
  for id in piece {
    invariant every edge in edges { seam.covers(edge) and has_edge(block, piece, edge) }

    for side in block.patches[id].outline.sides() {
      if seam.covers(side) { edges.push(side) }
    }
  }

  edges
}

fn is_chain_along(edges: [Segment], seam: Segment) -> Bool {
  proved require every edge in edges { seam.covers(edge) }
  claim every spot: Spot {
    if result and seam.from != seam.to and spot.is_on(seam) {
      any edge in edges { spot.is_on(edge) }
    }
  }

  var reached = seam.ascending().from
  for edge in edges {
    invariant is_covered_up_to(edges, seam, reached)

    if edge.ascending().from != reached { return false }
    proof edge_covers_more(edges, seam, edge)
    reached = edge.ascending().to
  }

  reached == seam.ascending().to
}

spec fn has_edge(block: Block, piece: [PatchId], edge: Segment) -> Bool {
  any id in piece {
    id < block.patches.size and block.patches[id].outline.edges().has(edge)
  }
}

spec fn reaches(block: Block, piece: [PatchId], spot: Spot) -> Bool {
  any id in piece {
    id < block.patches.size and block.patches[id].outline.passes_through(spot)
  }
}

// The seam has one piece on each side of its line. Their outlines meet at every spot of the seam,
// and nowhere else.
pub spec fn is_seam_between(
  block: Block,
  left: [PatchId],
  right: [PatchId],
  seam: Segment,
) -> Bool {
  seam.from != seam.to
    and (every id in left { lies_left(block, id, seam) })
    and (every id in right { lies_right(block, id, seam) })
    and every spot: Spot {
      spot.is_on(seam) == (reaches(block, left, spot) and reaches(block, right, spot))
    }
}
