import ./block { Block, Length }
import ./fixtures { patches_of }
import ./pattern { Pattern }
import ./samples { slashed_block }
import ./search { find_plan }

fn sketches_of(block: Block) -> List<Text> {
  pattern = Pattern.new(block, find_plan(block))
  pattern.sections.map(section => draw(section, max(block.width, block.height)))
}

test "a sketch is mirrored and numbered" {
  block = Block.new(2, 1, patches_of(["0,0 1,0 0,1", "1,0 2,0 2,1 0,1"]))
  expect sketches_of(block)[0].lines() == [
    `    +-------+-------+`,
    `    |         \  1  |`,
    `    |     2     \   |`,
    `    |             \ |`,
    `    +---------------+`,
  ]
}

test "a number that doesn't fit in its patch is left out" {
  block = Block.new(100, 20, patches_of(["0,0 1,0 1,20 0,20", "1,0 100,0 100,20 1,20"]))
  sketch = sketches_of(block)[0]
  expect sketch.contains("2") and not sketch.contains("1")
}

test "any block's sketches fit in a terminal" (width: Length, height: Length, seed: u64) {
  for sketch in sketches_of(slashed_block(width, height, seed)) {
    expect sketch.lines().size <= 37 and sketch.lines().all(line => line.size <= 80)
  }
}
