// Helpers that the tests of several modules share.
import ./block { Block, Patch }
import ./geometry { Point, Segment }
import ./pattern { Pattern }
import ./polygon { Polygon }
import ./search { find_plan }

pub const beach: Str = embed "../examples/beach.txt"
pub const goose: Str = embed "../examples/goose.txt"
pub const halves: Str = embed "../examples/halves.txt"
pub const house: Str = embed "../examples/house.txt"
pub const partial_seam: Str = embed "../examples/partial-seam.txt"
pub const whiskers: Str = embed "../examples/whiskers.txt"

pub fn segment(from_x: Int, from_y: Int, to_x: Int, to_y: Int) -> Segment {
  Segment { from: Point { x: from_x, y: from_y }, to: Point { x: to_x, y: to_y } }
}

// Reads a list such as "0,0 2,0 2,2".
pub fn points(text: Str) -> List<Point> {
  text.words().map(word => {
    [x, y] = word.split(',').filter_map(number => number.to_int()) else panic("not a point")
    Point { x, y }
  })
}

// The patches are named p0, p1 and so on.
pub fn patches_of(outlines: [Str]) -> List<Patch> {
  List.filled_by(outlines.size, id => Patch {
    name: "p{id}",
    outline: Polygon.new(points(outlines[id])),
  })
}

pub fn pattern_of(block: Block) -> Pattern { Pattern.new(block, find_plan(block).plan) }

// p0 p1
// p2 p3
pub fn four_patch() -> Block {
  outlines = ["0,0 1,0 1,1 0,1", "1,0 2,0 2,1 1,1", "0,1 1,1 1,2 0,2", "1,1 2,1 2,2 1,2"]
  Block.new(2, 2, patches_of(outlines))
}

// Four strips chase each other round a center, so that every seam stops at a patch.
pub fn pinwheel() -> Block {
  outlines = [
    "0,0 2,0 2,1 0,1", "2,0 3,0 3,2 2,2", "1,2 3,2 3,3 1,3", "0,1 1,1 1,3 0,3", "1,1 2,1 2,2 1,2",
  ]
  Block.new(3, 3, patches_of(outlines))
}
