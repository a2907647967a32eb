import random
import ./block { Block }
import ./fixtures { patches_of }
import ./patchwork { Patchwork }
import ./search { find_plan }

type RowCount = Int where 1 <= it <= 200
type BrickCount = Int where 1 <= it <= 4

// The rows are all level, or each slants its own way. No two have their joints in line.
fn wall(rows: RowCount, bricks: BrickCount, is_level: Bool, seed: u64) -> Block {
  var rng = random.new(seed), outlines = List<Text>()
  width = 2 * bricks + 1
  depth = 3 * width
  slopes =
    List.filled_by(rows + 1, row => if is_level or row % rows == 0 { 0 } else { rng.below(3) })
  for row in 0..rows {
    for brick in 0..bricks {
      left = if brick == 0 { 0 } else { 2 * brick + row % 2 }
      right = if brick == bricks - 1 { width } else { 2 * brick + 2 + row % 2 }
      corners = [(left, row), (right, row), (right, row + 1), (left, row + 1)]
      outlines.push(corners.map(((x, at)) => "{x},{at * depth + x * slopes[at]}").join(" "))
    }
  }

  rng.shuffle(edit outlines)
  Block.new(width, rows * depth, patches_of(outlines.map(outline => outline[..])))
}

test "the effort that's spent grows no faster than the square of the patches" (
  rows: RowCount,
  bricks: BrickCount,
  is_level: Bool,
  seed: u64,
  effort: u16,
) {
  block = wall(rows, bricks, is_level, seed)
  count = block.patches.size
  var divider = Divider.new(Patchwork.new(block), effort)
  _ = divider.choose(divider.patchwork.whole())
  expect effort - divider.effort_left <= 2 * Int(effort) + 4 * count * count

  // Hurrying doesn't break up a row.
  expect find_plan(block, effort).plan.sections.size == if bricks == 1 { 1 } else { rows }
}
