// Why any order has to part every group of patches by a straight line, and so why patches that can
// be sewn don't overlap.
part of plan

pub proof fn tangle_has_no_order(
  block: Block,
  group: [PatchId],
  sections: [Section],
  joins: [Join],
) {
  require is_tangle(block, group)
  claim not is_sewable(block, sections, joins)

  if is_sewable(block, sections, joins) {
    tangle_is_in_no_piece(block, group, sections, joins, joins.size, 0, sections.size)
  }
}

spec fn is_within(group: [PatchId], piece: [PatchId]) -> Bool {
  every id in group { piece.has(id) }
}

proof fn tangle_is_in_no_piece(
  block: Block,
  group: [PatchId],
  sections: [Section],
  joins: [Join],
  count: Int,
  start: Int,
  end: Int,
) {
  require is_tangle(block, group), is_sewable(block, sections, joins)
  require 0 <= start < end <= sections.size,
    0 <= count <= joins.size,
    assembles(joins, count, start, end)
  claim not is_within(group, piece_of(sections[start..end]))
  decreases count

  if end == start + 1 {
    tangle_is_on_no_paper(block, group, sections[start], sections[start].patches.size)
    return
  }

  prove every index in 0..count {
    if joins[index].start == start
        and joins[index].end == end
        and assembles(joins, index, start, joins[index].middle)
        and assembles(joins, index, joins[index].middle, end) {
      not is_within(group, piece_of(sections[start..end]))
    }
  } by {
    middle = joins[index].middle
    tangle_is_in_no_piece(block, group, sections, joins, index, start, middle)
    tangle_is_in_no_piece(block, group, sections, joins, index, middle, end)
    left = piece_of(sections[start..middle])
    right = piece_of(sections[middle..end])
    prove sections[start..end] == sections[start..middle] + sections[middle..end]
    seam_keeps_tangle_whole(block, group, left, right, joins[index].seam)
  }
}

proof fn tangle_is_on_no_paper(block: Block, group: [PatchId], section: Section, count: Int) {
  require is_tangle(block, group), is_one_paper(block, section), 1 <= count <= section.patches.size
  claim not is_within(group, section.patches[..count])

  if count == 1 { return }
  tangle_is_on_no_paper(block, group, section, count - 1)

  sewn = section.patches[..count - 1]

  // The last seam can't part the tangle, so it was all there before that patch.
  seam_keeps_tangle_whole(
    block,
    group,
    sewn,
    [section.patches[count - 1]],
    section.seams[count - 2],
  )
}

proof fn seam_keeps_tangle_whole(
  block: Block,
  group: [PatchId],
  left: [PatchId],
  right: [PatchId],
  seam: Segment,
) {
  require is_tangle(block, group), is_seam_between(block, left, right, seam)
  claim if is_within(group, left + right) { is_within(group, left) or is_within(group, right) }
}

proof fn sewn_patches_are_apart(block: Block, sections: [Section], joins: [Join]) {
  claim if is_sewable(block, sections, joins) { are_apart(block) }

  if not is_sewable(block, sections, joins) { return }
  prove every first in 0..block.patches.size {
    every second in 0..first {
      every spot: Spot {
        block.patches[first].outline.turns_round(spot) == 0
          or block.patches[second].outline.turns_round(spot) == 0
      }
    }
  } by {
    if block.patches[first].outline.turns_round(spot) != 0
        and block.patches[second].outline.turns_round(spot) != 0 {
      overlap_is_a_tangle(block, first, second, spot)
      tangle_has_no_order(block, [first, second], sections, joins)
    }
  }
}

proof fn overlap_is_a_tangle(block: Block, first: PatchId, second: PatchId, spot: Spot) {
  require second < first < block.patches.size
  require block.patches[first].outline.turns_round(spot) != 0
  require block.patches[second].outline.turns_round(spot) != 0
  claim is_tangle(block, [first, second])

  one = block.patches[first].outline
  other = block.patches[second].outline
  prove every line: Segment { not divides(block, [first, second], line) } by {
    if line.from != line.to and one.is_left_of(line) and other.is_right_of(line) {
      polygon.opposite_sides_are_apart(line, one, other, spot)
    }

    if line.from != line.to and other.is_left_of(line) and one.is_right_of(line) {
      polygon.opposite_sides_are_apart(line, other, one, spot)
    }
  }
}
