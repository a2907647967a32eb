// What goes on the paper. Fabric is sewn to the back of a foundation, so a pattern is the mirror
// image of the drawing.
import ./block { Block, Length, PatchId }
import ./geometry { Point, Segment }
import ./plan { Join, Plan, Section }

// The label is the section's letter and the patch's number, such as B2. The first patch of a
// section has no seam.
pub data PatternPatch { label: Text, name: Text, corners: List<Point>, seam: Segment? }

pub data PatternSection { letter: Text, patches: List<PatternPatch> }

// A piece is named by its sections, such as C or A-B.
pub data PatternJoin { first: Text, second: Text, seam: Segment }

pub data Pattern {
  width: Length,
  height: Length,
  sections: List<PatternSection>,
  joins: List<PatternJoin>,
}

pub fn Pattern.new(block: Block, plan: Plan) -> Pattern {
  // Each section shows its own patches, in sewing order, and each of them is mirrored.
  claim result.sections.size == plan.sections.size
  claim every index, section in plan.sections {
    shows_section(result.sections[index], block, section)
  }

  Pattern {
    width: block.width,
    height: block.height,
    sections: List.filled_by(
      plan.sections.size,
      index => draw_section(block, plan.sections[index], letter_of(index)),
    ),
    joins: plan.joins.map(join => draw_join(block.width, join)),
  }
}

// Returns the top left and bottom right of the smallest rectangle that holds the section.
pub fn PatternSection.bounds(self) -> (Point, Point) {
  var low = @patches[0].corners[0], high = low
  for corner in @patches.flat_map(patch => patch.corners) {
    low = Point { x: min(low.x, corner.x), y: min(low.y, corner.y) }
    high = Point { x: max(high.x, corner.x), y: max(high.y, corner.y) }
  }

  (low, high)
}

spec fn shows_section(drawn: PatternSection, block: Block, section: Section) -> Bool {
  drawn.patches.size == section.patches.size
    and every index, id in section.patches { shows_patch(drawn.patches[index], block, id) }
}

// Each corner is as far from the right edge as it was from the left, and at the same height.
spec fn shows_patch(drawn: PatternPatch, block: Block, id: PatchId) -> Bool {
  id < block.patches.size
    and drawn.name == block.patches[id].name
    and drawn.corners.size == block.patches[id].outline.corners.size
    and every index, corner in block.patches[id].outline.corners {
      drawn.corners[index].x + corner.x == block.width and drawn.corners[index].y == corner.y
    }
}

fn draw_section(block: Block, section: Section, letter: Str) -> PatternSection {
  claim shows_section(result, block, section)

  patches = List.filled_by(section.patches.size, index => {
    patch = block.patches[section.patches[index]]
    PatternPatch {
      label: "{letter}{index + 1}",
      name: patch.name,
      corners: patch.outline.corners.map(corner => mirror(block.width, corner)),
      seam: section.seams.get(index - 1).map(seam => mirror_seam(block.width, seam)),
    }
  })

  PatternSection { letter, patches }
}

fn draw_join(width: Length, join: Join) -> PatternJoin {
  PatternJoin {
    first: piece_name(join.start, join.middle),
    second: piece_name(join.middle, join.end),
    seam: mirror_seam(width, join.seam),
  }
}

fn mirror(width: Length, point: Point) -> Point { Point { x: width - point.x, y: point.y } }

fn mirror_seam(width: Length, seam: Segment) -> Segment {
  Segment { from: mirror(width, seam.from), to: mirror(width, seam.to) }.ascending()
}

fn piece_name(start: Size, end: Size) -> Text {
  if end == start + 1 { letter_of(start) } else { "{letter_of(start)}-{letter_of(end - 1)}" }
}

// After Z come AA, AB and so on.
fn letter_of(index: Size) -> Text {
  last = Char(u8(Int('A') + index % 26))
  if index < 26 { "{last}" } else { "{letter_of(index / 26 - 1)}{last}" }
}
