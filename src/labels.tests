// Reads each section's picture back, and follows its labels to their patches. Lengths are inches.
import ./block { Block, Length }
import ./drawing
import ./pattern { Pattern }
import ./printout { Dot, Label, Line, Picture, Place, Printout, is_near, tolerance_at }
import ./samples { slashed_block, with_strips }
import ./search { find_plan }
import ./sheet { Inches }

const whiskers: Str = embed "../examples/whiskers.txt"
const house: Str = embed "../examples/house.txt"
const six_points = 6.0 / 72.0

fn sections_of(block: Block, finished_width: Inches) -> List<Picture> {
  page = sheet.page(Pattern.new(block, find_plan(block)), finished_width)
  Printout.new(page.html.text()).pictures[2..]
}

fn outlines_in(picture: Picture) -> List<List<Place>> {
  picture.shapes.filter(shape => shape.line_color == "black").map(shape => shape.corners)
}

// In the widest common font, a digit is 0.64 of its size wide, and a W is 0.99.
fn box_of(label: Label) -> List<Place> {
  reach = label.size * label.text.bytes.sum(byte => if byte.is_digit() { 0.32 } else { 0.495 })
  rise = 0.75 * label.size
  [(-reach, -rise), (reach, -rise), (reach, 0.0), (-reach, 0.0)].map(((x, y)) => Place {
    x: label.place.x + x,
    y: label.place.y + y,
  })
}

// Returns the distance between two convex shapes, which is negative if they overlap. A line has two
// corners, and a spot has one. The widest gap runs along or across a line through two corners.
fn gap_between(one: [Place], other: [Place]) -> F64 {
  corners = one + other
  var gaps: List<F64> = [gap_toward(1.0, 0.0, one, other)]
  for index, from in corners {
    for to in corners[..index] {
      if to == from { continue }
      gaps.push(gap_toward(to.x - from.x, to.y - from.y, one, other))
      gaps.push(gap_toward(from.y - to.y, to.x - from.x, one, other))
    }
  }

  range_of(gaps).1
}

fn gap_toward(across: F64, down: F64, one: [Place], other: [Place]) -> F64 {
  (low, high) = range_of(one.map(corner => corner.x * across + corner.y * down))
  (other_low, other_high) = range_of(other.map(corner => corner.x * across + corner.y * down))
  max(low - other_high, other_low - high) / across.hypot(down)
}

fn range_of(numbers: [F64]) -> (F64, F64) {
  (numbers.min() else panic("there are none"), numbers.max() else panic("there are none"))
}

// The label that a patch would have if it were shrunk to fit.
fn shrunk_label(text: Str, outline: [Place]) -> Label {
  x = outline.sum(corner => corner.x) / F64(outline.size)
  y = outline.sum(corner => corner.y) / F64(outline.size)
  size = min(depth_in(outline, Place { x, y }) * 2.5 / F64(text.size), 0.16)
  Label { text, place: Place { x, y: y + 0.35 * size }, size }
}

// This is negative outside the outline.
fn depth_in(outline: [Place], place: Place) -> F64 { -gap_between([place], outline) }

fn expect_legible(picture: Picture) {
  outlines = outlines_in(picture)
  expect picture.labels.size == outlines.size
  tolerance = 2.0 * tolerance_at(picture.width + picture.height)

  var moved = 0
  for index, label in picture.labels {
    expect label.size >= six_points
    shrunk = shrunk_label(label.text, outlines[index])
    if (label.place.x - shrunk.place.x).hypot(label.place.y - shrunk.place.y) <= tolerance {
      expect (label.size - shrunk.size).abs() <= tolerance
      continue
    }

    expect shrunk.size < six_points + tolerance
    expect_outside(picture, index)
    expect_pointer(picture, index, picture.lines[moved], picture.dots[moved])
    moved += 1
  }

  expect picture.lines.size == moved and picture.dots.size == moved
}

fn expect_outside(picture: Picture, index: Int) {
  box = box_of(picture.labels[index])
  for outline in outlines_in(picture) { expect gap_between(box, outline) > 0.01 }
  for other, label in picture.labels {
    if other != index { expect gap_between(box, box_of(label)) > 0.01 }
  }

  for corner in box {
    expect 0.0 <= corner.x - picture.top_left.x <= picture.width
    expect 0.0 <= corner.y - picture.top_left.y <= picture.height
  }
}

fn expect_pointer(picture: Picture, index: Int, pointer: Line, dot: Dot) {
  expect pointer.is_dotted and pointer.width >= 0.005

  // It starts beside its own label, and no pointer runs through that.
  box = box_of(picture.labels[index])
  expect gap_between([pointer.from], box) < 0.03
  for line in picture.lines {
    expect gap_between([line.from, line.to], box) > 0.0
    if line != pointer { expect gap_between([line.from], box) > 0.03 }
  }

  // The dot may reach onto its patch's sewing line, but not past it.
  depth =
    depth_in(outlines_in(picture)[index], dot.center) + tolerance_at(picture.width + picture.height)
  expect pointer.to == dot.center and depth >= 0.0
  expect 0.004 < dot.radius <= depth + 0.005
}

test "just the whiskers' A2 and A4 are moved, and the picture holds them as it is" {
  [picture] = sections_of(drawing.parse(whiskers), 6) else panic("it has one section")
  outlines = outlines_in(picture)
  moved =
    picture.labels.filter(label => outlines.all(outline => depth_in(outline, label.place) < 0.0))
  expect moved.map(label => label.text) == ["A2", "A4"]
  expect picture.width == 6.56 and picture.height == 3.56
}

test "every patch has one label that can be read, and that leads to it" (
  width: Length,
  height: Length,
  seed: u64,
  finished_width: Inches,
) {
  for picture in sections_of(slashed_block(width, height, seed), finished_width) {
    expect_legible(picture)
  }
}

test "so it does in a section that's crowded with strips" {
  block = with_strips(slashed_block(1, 1, 0), 60, each(1, 2))
  for picture in sections_of(block, each(0.001, 0.5, 6)) { expect_legible(picture) }
}
