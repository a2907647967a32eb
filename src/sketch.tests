import ./block { Block, Length }
import ./fixtures { patches_of }
import ./pattern { Pattern }
import ./samples { slashed_block }
import ./search { find_plan }

fn sketches_of(block: Block) -> List<Text> {
  pattern = Pattern.new(block, find_plan(block))
  pattern.sections.map(section => draw(section, max(block.width, block.height)))
}

test "a sketch is mirrored and numbered" {
  block = Block.new(2, 1, patches_of(["0,0 1,0 0,1", "1,0 2,0 2,1 0,1"]))
  expect sketches_of(block)[0].lines() == [
    `    +-------+-------+`,
    `    |         \  1  |`,
    `    |     2     \   |`,
    `    |             \ |`,
    `    +---------------+`,
  ]
}

test "a number that doesn't fit in its patch is left out" {
  block = Block.new(100, 20, patches_of(["0,0 1,0 1,20 0,20", "1,0 100,0 100,20 1,20"]))
  sketch = sketches_of(block)[0]
  expect sketch.contains("2") and not sketch.contains("1")
}

test "a sliver's number isn't written in the patch beside it" {
  block = Block.new(17, 48, patches_of(["0,0 17,0 17,48", "0,0 17,48 0,1", "0,1 17,48 0,48"]))
  sketch = sketches_of(block)[0]
  expect sketch.contains("1") and sketch.contains("3") and not sketch.contains("2")
}

test "any block's sketches fit in a terminal" (width: Length, height: Length, seed: u64) {
  for sketch in sketches_of(slashed_block(width, height, seed)) {
    expect sketch.lines().size <= 37 and sketch.lines().all(line => line.size <= 80)
  }
}

test "strips past the ninth have both their digits" {
  outlines = List.filled_by(12, at => "{2 * at},0 {2 * at + 2},0 {2 * at + 2},2 {2 * at},2")
  block = Block.new(24, 2, patches_of(outlines.map(outline => outline[..])))
  expect sketches_of(block)[0].lines()[1].split('|').filter_map(cell => cell.trim().to_int())
    == [12, 11, 10, 9, 8, 7, 6, 5, 4, 3, 2, 1]
}

// At this size a square is two rows by four columns, and a sketch is indented by four.
test "every digit is inside the patch that it numbers" {
  for seed in 0..1000 {
    block = slashed_block(12, 12, u64(seed))
    for section in Pattern.new(block, find_plan(block)).sections {
      corners = section.patches.flat_map(patch => patch.corners)
      left = corners.map(corner => corner.x).min() else panic("it has corners")
      top = corners.map(corner => corner.y).min() else panic("it has corners")
      for y, row in draw(section, 12).lines() {
        for x, mark in row.bytes {
          if not mark.is_digit() { continue }

          outline = section.patches[number_at(row, x) - 1].corners.map(at => Point {
            x: 4 + 4 * (at.x - left),
            y: 2 * (at.y - top),
          })

          expect sides_of(outline).all(side => side.side_of(Point { x, y }) < 0)
        }
      }
    }
  }
}

const digits = ascii_set("0123456789")

fn number_at(row: Str, column: Int) -> Int {
  start = 1 + (row.bytes[..column].find_last_where(mark => not mark.is_digit()) else -1)
  row[start..row.skip(column, digits)].to_int() else panic("those are digits")
}
