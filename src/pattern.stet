// What goes on the paper. Fabric is sewn to the back of a foundation, so a pattern is the mirror
// image of the drawing.
import ./block { Block, Length, PatchId }
import ./geometry { Point, Segment }
import ./plan { Join, Plan, Section }

part proofs/pattern

// The label is the section's letter and the patch's number, such as B2. The first patch of a
// section has no seam.
pub data PatternPatch { label: Text, name: Text, corners: List<Point>, seam: Segment? }

pub data PatternSection { letter: Text, patches: List<PatternPatch> }

// A piece is named by its sections, such as C or A-B.
pub data PatternJoin { first: Text, second: Text, seam: Segment }

pub data Pattern {
  width: Length,
  height: Length,
  sections: List<PatternSection>,
  joins: List<PatternJoin>,
}

pub fn Pattern.new(block: Block, plan: Plan) -> Pattern {
  claim result.width == block.width and result.height == block.height

  // Each section has its letter, and shows its own patches, numbered in sewing order. Each patch is
  // mirrored, and so is the seam that adds it.
  claim result.sections.size == plan.sections.size
  claim every index, section in plan.sections {
    result.sections[index].letter == letters(index)
      and shows_section(result.sections[index], block, section)
  }

  // The joins are the plan's, in order. Each names its two pieces, and its seam is mirrored.
  claim result.joins.size == plan.joins.size
  claim every index, join in plan.joins { shows_join(result.joins[index], block.width, join) }

  // A label never stands for two patches.
  claim has_distinct_labels(result.sections) by { labels_are_distinct(result.sections) }

  Pattern {
    width: block.width,
    height: block.height,
    sections: List.filled_by(
      plan.sections.size,
      index => draw_section(block, plan.sections[index], letter_of(index)),
    ),
    joins: plan.joins.map(join => draw_join(block.width, join)),
  }
}

// Returns the top left and bottom right of the smallest rectangle that holds the section.
pub fn PatternSection.bounds(self) -> (Point, Point) {
  var low = @patches[0].corners[0], high = low
  for corner in @patches.flat_map(patch => patch.corners) {
    low = Point { x: min(low.x, corner.x), y: min(low.y, corner.y) }
    high = Point { x: max(high.x, corner.x), y: max(high.y, corner.y) }
  }

  (low, high)
}

// The same rectangle, where it is in the drawing of a block that's this wide.
pub fn PatternSection.unmirrored_bounds(self, width: Length) -> (Point, Point) {
  spec corners = @patches.flat_map(patch => patch.corners)
  claim every corner in corners {
    result.0.x <= width - corner.x <= result.1.x and result.0.y <= corner.y <= result.1.y
  }

  // No smaller rectangle would do, since the section touches each side.
  claim any corner in corners { width - corner.x == result.0.x }
  claim any corner in corners { width - corner.x == result.1.x }
  claim any corner in corners { corner.y == result.0.y }
  claim any corner in corners { corner.y == result.1.y }

  (low, high) = @bounds()
  (Point { x: width - high.x, y: low.y }, Point { x: width - low.x, y: high.y })
}

spec fn shows_section(drawn: PatternSection, block: Block, section: Section) -> Bool {
  drawn.patches.size == section.patches.size
    and is_numbered(drawn)
    and drawn.patches[0].seam is none
    and (every index, id in section.patches { shows_patch(drawn.patches[index], block, id) })
    and every index, seam in section.seams {
      drawn.patches[index + 1].seam is some(shown) and mirrors_seam(shown, block.width, seam)
    }
}

spec fn is_numbered(drawn: PatternSection) -> Bool {
  every index, patch in drawn.patches { patch.label == drawn.letter + signed_decimal(index + 1) }
}

spec fn shows_patch(drawn: PatternPatch, block: Block, id: PatchId) -> Bool {
  id < block.patches.size
    and drawn.name == block.patches[id].name
    and drawn.corners.size == block.patches[id].outline.corners.size
    and every index, corner in block.patches[id].outline.corners {
      mirrors(drawn.corners[index], block.width, corner)
    }
}

spec fn shows_join(drawn: PatternJoin, width: Length, join: Join) -> Bool {
  names_piece(drawn.first, join.start, join.middle - 1)
    and names_piece(drawn.second, join.middle, join.end - 1)
    and mirrors_seam(drawn.seam, width, join.seam)
}

// The point is as far from the right edge as it was from the left, and at the same height.
spec fn mirrors(drawn: Point, width: Length, point: Point) -> Bool {
  drawn.x + point.x == width and drawn.y == point.y
}

// A seam can be sewn from either end.
spec fn mirrors_seam(drawn: Segment, width: Length, seam: Segment) -> Bool {
  (mirrors(drawn.from, width, seam.from) and mirrors(drawn.to, width, seam.to))
    or (mirrors(drawn.from, width, seam.to) and mirrors(drawn.to, width, seam.from))
}

spec fn names_piece(name: [u8], first: Int, last: Int) -> Bool {
  name == if first == last { letters(first) } else { letters(first) + "-" + letters(last) }
}

spec fn letters(index: Int) -> [u8] {
  claim every letter in result { 'A' <= letter <= 'Z' }
  claim (result.size > 0) == (index >= 0)

  if index < 0 { return [] }
  letters(index / 26 - 1) + ["ABCDEFGHIJKLMNOPQRSTUVWXYZ".bytes[index % 26]]
}

spec fn has_distinct_labels(sections: [PatternSection]) -> Bool {
  every first, one in sections {
    every second, other in sections {
      every at, patch in one.patches {
        every other_at, other_patch in other.patches {
          if patch.label == other_patch.label { first == second and at == other_at }
        }
      }
    }
  }
}

fn draw_section(block: Block, section: Section, letter: Str) -> PatternSection {
  claim result.letter == letter and shows_section(result, block, section)

  patches = List.filled_by(section.patches.size, index => {
    patch = block.patches[section.patches[index]]
    PatternPatch {
      label: "{letter}{index + 1}",
      name: patch.name,
      corners: patch.outline.corners.map(corner => mirror(block.width, corner)),
      seam: section.seams.get(index - 1).map(seam => mirror_seam(block.width, seam)),
    }
  })

  PatternSection { letter, patches }
}

fn draw_join(width: Length, join: Join) -> PatternJoin {
  claim shows_join(result, width, join)

  PatternJoin {
    first: piece_name(join.start, join.middle),
    second: piece_name(join.middle, join.end),
    seam: mirror_seam(width, join.seam),
  }
}

fn mirror(width: Length, point: Point) -> Point { Point { x: width - point.x, y: point.y } }

fn mirror_seam(width: Length, seam: Segment) -> Segment {
  Segment { from: mirror(width, seam.from), to: mirror(width, seam.to) }.ascending()
}

fn piece_name(start: Size, end: Size) -> Text {
  if end == start + 1 { letter_of(start) } else { "{letter_of(start)}-{letter_of(end - 1)}" }
}

// After Z come AA, AB and so on.
pub fn letter_of(index: Size) -> Text {
  claim result == letters(index)

  last = Char(u8(Int('A') + index % 26))
  if index < 26 { "{last}" } else { "{letter_of(index / 26 - 1)}{last}" }
}
