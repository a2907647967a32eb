// Rows are only tried once the budgeted search has stopped early, so these go through `find_plan`.
import random
import ./block { Block, Patch }
import ./drawing
import ./geometry { Point }
import ./polygon { Polygon }
import ./search { find_plan }
import ./units { Unit, draw_units }

fn moved(patch: Patch, move: fn(Point) -> Point) -> Patch {
  Patch { ..patch, outline: Polygon.new(patch.outline.corners.map(move)) }
}

// Its columns become its rows.
fn flipped(block: Block) -> Block {
  patches = block.patches.map(patch => moved(patch, at => Point { x: at.y, y: at.x }))
  Block.new(block.height, block.width, patches)
}

fn lies_between(patch: Patch, top: Int, bottom: Int) -> Bool {
  patch.outline.corners.all(at => top <= at.y <= bottom)
}

// Cuts the block along every level seam that runs right across it, and draws each row alone.
fn rows_of(block: Block) -> List<Block> {
  var rows = List<Block>(), top = 0
  for y in 1..=block.height {
    if block.patches.all(
      patch => lies_between(patch, 0, y) or lies_between(patch, y, block.height)
    ) {
      patches = block.patches
        .filter(patch => lies_between(patch, top, y))
        .map(patch => moved(patch, at => Point { ..at, y: at.y - top }))
      rows.push(Block.new(block.width, y - top, patches))
      top = y
    }
  }

  rows
}

fn expect_no_worse_than_rows_or_columns(block: Block, effort: Int) {
  count = find_plan(block, effort).plan.sections.size
  for parts in [rows_of(block), rows_of(flipped(block)).map(row => flipped(row))] {
    if parts.all(part => part.patches.size <= 60) {
      expect count <= parts.sum(part => find_plan(part).plan.sections.size)
    }
  }
}

type UnitCount = Int where 1 <= it <= 14

test "a grid of units gets no more sections than its rows or columns get alone" (
  columns: UnitCount,
  rows: UnitCount,
  seed: u64,
  effort: u16,
) {
  set_time_limit(120s)
  var rng = random.new(seed)
  grid = drawing.parse(draw_units(columns, rows, (_, _) => Unit.all[rng.below(Unit.all.size)]))
  var patches = copy grid.patches
  rng.shuffle(edit patches)
  expect_no_worse_than_rows_or_columns(Block.new(grid.width, grid.height, patches), effort)
}

test "a row or column of just 60 patches counts" {
  (columns, rows) = each((12, 13), (13, 12))
  grid = drawing.parse(draw_units(columns, rows, (_, _) => :diamond))
  expect_no_worse_than_rows_or_columns(grid, effort: 100_000)
}
