// Explains why a block has no sewing order. Points are given as they're drawn, and not mirrored,
// since the cure is to change the drawing.
import bitset { BitSet }
import ./block { Block, PatchId }
import ./cuts { runs_of }
import ./geometry { Segment, max_coordinate }
import ./patchwork { Patchwork }
import ./plan { lies_left, lies_right }

const off_grid = "That needs a corner between grid lines"

pub fn explain(block: Block, tangles: [BitSet]) -> Text {
  patchwork = Patchwork.new(block)
  var lines: List<Text> = ["this block can't be sewn with straight seams alone"]
  for tangle in tangles {
    lines.push("No straight line divides these patches: {names_of(block, tangle.list())}")
    for id in tangle.iter() {
      if block.patches[id].outline.inside_corner() is some(corner) {
        lines.push(
          "  {names_of(block, [id])} has an inside corner at {corner}, so it has to be split."
        )
      }
    }

    (span, blockers) = nearest_cut(block, patchwork, tangle)
    lines.push(
      "  Try splitting {names_of(block, blockers)} along the line through {span.from} and {span.to}."
    )
    match factor_to_split(block, blockers, span) {
      some(1) => {}
      some(factor) =>
        lines.push("  {off_grid}, so first multiply the size and every point by {factor}.")
      none => lines.push("  {off_grid}, even at the largest size, so a seam may have to move.")
    }
  }

  lines.join("\n")
}

// Returns the first of the seams that would cross the fewest patches if they ran on, and the
// patches that it would cross.
fn nearest_cut(block: Block, patchwork: Patchwork, tangle: BitSet) -> (Segment, List<PatchId>) {
  // Once these patches are split, nothing of the group lies across the line. None is split for
  // nothing.
  claim every id: PatchId {
    result.1.has(id)
      == (tangle.has(id)
        and not lies_left(block, id, result.0)
        and not lies_right(block, id, result.0))
  }

  ids = tangle.list()
  nearest = runs_of(patchwork, tangle)
      .min_by(run => ids.count(id => block.patches[id].outline.lies_across(run.span)))
    else panic("a tangle has seams")
  (nearest.span, ids.filter(id => block.patches[id].outline.lies_across(nearest.span)))
}

// Returns how many times larger to draw the block, so that the split's new corners are on the grid,
// or none if no block can be that large.
fn factor_to_split(block: Block, ids: [PatchId], line: Segment) -> Int? {
  var factor = 1
  for side in ids.flat_map(id => block.patches[id].outline.sides()) {
    needed = line.factor_to_cross(side)
    factor *= needed / needed.gcd(factor)
    if factor > max_coordinate / max(block.width, block.height) { return none }
  }

  factor
}

fn names_of(block: Block, ids: [PatchId]) -> Text {
  ids.map(id => "\"{block.patches[id].name}\"").join(", ")
}
