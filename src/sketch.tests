import ./block { Block, Length }
import ./fixtures { patches_of, pattern_of }
import ./samples { slashed_block }

fn sketches_of(block: Block) -> List<Text> {
  pattern = pattern_of(block)
  pattern.sections.map(section => draw(section, max(block.width, block.height)))
}

test "a sketch is mirrored and numbered" {
  block = Block.new(2, 1, patches_of(["0,0 1,0 0,1", "1,0 2,0 2,1 0,1"]))
  expect sketches_of(block)[0].lines() == [
    `    +-------+-------+`,
    `    |         \  1  |`,
    `    |     2     \   |`,
    `    |             \ |`,
    `    +---------------+`,
  ]
}

test "a number that doesn't fit in its patch is left out" {
  block = Block.new(100, 20, patches_of(["0,0 1,0 1,20 0,20", "1,0 100,0 100,20 1,20"]))
  sketch = sketches_of(block)[0]
  expect sketch.contains("2") and not sketch.contains("1")
}

test "a sliver's number isn't written in the patch beside it" {
  block = Block.new(17, 48, patches_of(["0,0 17,0 17,48", "0,0 17,48 0,1", "0,1 17,48 0,48"]))
  sketch = sketches_of(block)[0]
  expect sketch.contains("1") and sketch.contains("3") and not sketch.contains("2")
}

test "any block's sketches fit in a terminal" (width: Length, height: Length, seed: u64) {
  for sketch in sketches_of(slashed_block(width, height, seed)) {
    expect sketch.lines().size <= 37 and sketch.lines().all(line => line.size <= 80)
  }
}

test "strips past the ninth have both their digits" {
  outlines = List.filled_by(12, at => "{2 * at},0 {2 * at + 2},0 {2 * at + 2},2 {2 * at},2")
  block = Block.new(24, 2, patches_of(outlines.map(outline => outline[..])))
  expect sketches_of(block)[0].lines()[1].split('|').filter_map(cell => cell.trim().to_int())
    == [12, 11, 10, 9, 8, 7, 6, 5, 4, 3, 2, 1]
}

// A sketch is indented by four, and a character is twice as tall as it's wide.
fn expect_digits_inside(block: Block) {
  extent = max(block.width, block.height)
  for section in pattern_of(block).sections {
    corners = section.patches.flat_map(patch => patch.corners)
    left = corners.map(corner => corner.x).min() else panic("it has corners")
    top = corners.map(corner => corner.y).min() else panic("it has corners")
    Canvas { rows, squares, .. } = Canvas.new(section, extent)
    if extent == 12 { expect (rows, squares) == (2, 1) }

    for y, row in draw(section, extent).lines() {
      for x, mark in row.bytes {
        if not mark.is_digit() { continue }

        for Segment { from, to } in sides_of(section.patches[number_at(row, x) - 1].corners) {
          across = (x - 4) * squares - 2 * rows * (from.x - left)
          down = 2 * y * squares - 2 * rows * (from.y - top)
          expect (to.x - from.x) * down < (to.y - from.y) * across
        }
      }
    }
  }
}

test "every digit is inside the patch that it numbers" {
  for seed in 0..1000 { expect_digits_inside(slashed_block(12, 12, u64(seed))) }
}

test "every digit is inside its patch at any scale" (width: Length, height: Length, seed: u64) {
  expect_digits_inside(slashed_block(width, height, seed))
}

// Few random blocks have a patch that's thin enough for rounding to matter.
test "every digit is inside its patch, at each slope of a sliver" {
  for width in 10..60 {
    for height in 37..60 {
      far = "{width},{height}"
      outlines = ["0,0 {width},0 {far}", "0,0 {far} 0,1", "0,1 {far} 0,{height}"]
      expect_digits_inside(Block.new(width, height, patches_of(outlines.map(each => each[..]))))
    }
  }
}

const digits = ascii_set("0123456789")

fn number_at(row: Str, column: Int) -> Int {
  start = 1 + (row.bytes[..column].find_last_where(mark => not mark.is_digit()) else -1)
  row[start..row.skip(column, digits)].to_int() else panic("those are digits")
}
