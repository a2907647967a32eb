import random
import ./block { Block }
import ./fixtures { patches_of }
import ./model { fewest_sections_of }
import ./samples { Sample }
import ./search { find_plan }

type RowCount = Int where 1 <= it <= 200
type BrickCount = Int where 1 <= it <= 4

// The rows are all level, or each slants its own way. No two have their joints in line.
fn wall(rows: RowCount, bricks: BrickCount, is_level: Bool, seed: u64) -> Block {
  var rng = random.new(seed), outlines = List<Text>()
  width = 2 * bricks + 1
  depth = 3 * width
  slopes =
    List.filled_by(rows + 1, row => if is_level or row % rows == 0 { 0 } else { rng.below(3) })
  for row in 0..rows {
    for brick in 0..bricks {
      left = if brick == 0 { 0 } else { 2 * brick + row % 2 }
      right = if brick == bricks - 1 { width } else { 2 * brick + 2 + row % 2 }
      corners = [(left, row), (right, row), (right, row + 1), (left, row + 1)]
      outlines.push(corners.map(((x, at)) => "{x},{at * depth + x * slopes[at]}").join(" "))
    }
  }

  rng.shuffle(edit outlines)
  Block.new(width, rows * depth, patches_of(outlines.map(outline => outline[..])))
}

test "the effort that's spent grows no faster than the square of the patches" (
  rows: RowCount,
  bricks: BrickCount,
  is_level: Bool,
  seed: u64,
  effort: u16,
) {
  block = wall(rows, bricks, is_level, seed)
  count = block.patches.size
  var divider = Divider.new(Patchwork.new(block), effort)
  _ = divider.choose(divider.patchwork.whole())
  expect effort - divider.effort_left <= 2 * Int(effort) + 4 * count * count

  // Hurrying doesn't break up a row.
  expect find_plan(block, effort).plan.sections.size == if bricks == 1 { 1 } else { rows }
}

fn has_order(block: Block) -> Bool {
  _ = find_plan(block) catch _ { return false }
  true
}

test "a search that runs out of effort settles for more sections" {
  blocks =
    List.filled_by(100, seed => Sample.large(u64(seed)).block()).filter(block => has_order(block))
  hasty = blocks.sum(block => divide(Patchwork.new(block), 0).division.section_count())
  expect hasty > blocks.sum(block => find_plan(block).plan.sections.size)
}

test "however early the search stops, it's only sure of the fewest sections if it has them" (
  seed: u64,
) {
  sample = Sample.large(seed)
  patchwork = Patchwork.new(sample.block())
  fewest = fewest_sections_of(sample) else return
  for effort in [0, 100, 1_000, 10_000] {
    proposal = divide(patchwork, effort)
    expect proposal.division.section_count() == fewest or not proposal.is_fewest
  }
}

test "a search with no effort left is still sure, if there was nothing else to try" {
  outlines = [
    "0,0 1,0 1,1 0,1", "1,0 2,0 2,1 1,1", "0,1 1,1 1,2 0,2", "1,1 2,1 2,2 1,2",
    "2,0 3,0 3,2 2,2", "0,2 3,2 3,3 0,3",
  ]

  proposal = divide(Patchwork.new(Block.new(3, 3, patches_of(outlines))), 0)
  expect proposal.division.section_count() == 3 and proposal.is_fewest
}
