// Reads each section's picture back, and follows its labels to their patches. Lengths are inches.
import ./block { Block, Length }
import ./drawing
import ./fixtures { house, pattern_of, whiskers }
import ./measuring { box_of, depth_in, gap_between, shrunk_label, six_points }
import ./page { Inches }
import ./printout { Dot, Line, Picture, Place, outlines_in, tolerance_at, whole_pictures }
import ./samples { slashed_block, with_strips }

fn sections_of(block: Block, finished_width: Inches) -> List<Picture> {
  whole_pictures(pattern_of(block), finished_width)
}

fn expect_legible(picture: Picture) {
  outlines = outlines_in(picture)
  expect picture.labels.size == outlines.size
  tolerance = 2.0 * tolerance_at(picture.width + picture.height)

  var moved = 0
  for index, label in picture.labels {
    expect label.size >= six_points
    shrunk = shrunk_label(label.text, outlines[index])
    if (label.place.x - shrunk.place.x).hypot(label.place.y - shrunk.place.y) <= tolerance {
      expect (label.size - shrunk.size).abs() <= tolerance
      continue
    }

    expect shrunk.size < six_points + tolerance
    expect_outside(picture, index)
    expect_pointer(picture, index, picture.lines[moved], picture.dots[moved])
    moved += 1
  }

  expect picture.lines.size == moved and picture.dots.size == moved
}

fn expect_outside(picture: Picture, index: Int) {
  box = box_of(picture.labels[index], :widest_ink)
  for outline in outlines_in(picture) { expect gap_between(box, outline) > 0.01 }
  for other, label in picture.labels {
    if other != index { expect gap_between(box, box_of(label, :widest_ink)) > 0.01 }
  }

  for corner in box {
    expect 0.0 <= corner.x - picture.top_left.x <= picture.width
    expect 0.0 <= corner.y - picture.top_left.y <= picture.height
  }
}

fn expect_pointer(picture: Picture, index: Int, pointer: Line, dot: Dot) {
  expect pointer.is_dotted and pointer.width >= 0.005

  // It starts beside its own label, and no pointer runs through that.
  box = box_of(picture.labels[index], :widest_ink)
  expect gap_between([pointer.from], box) < 0.03
  for line in picture.lines {
    expect gap_between([line.from, line.to], box) > 0.0
    if line != pointer { expect gap_between([line.from], box) > 0.03 }
  }

  // The dot may reach onto its patch's sewing line, but not past it.
  depth =
    depth_in(outlines_in(picture)[index], dot.center) + tolerance_at(picture.width + picture.height)
  expect pointer.to == dot.center and depth >= 0.0
  expect 0.004 < dot.radius <= depth + 0.005
}

test "just the whiskers' A2 and A4 are moved, and the picture holds them as it is" {
  [picture] = sections_of(drawing.parse(whiskers), 6) else panic("it has one section")
  outlines = outlines_in(picture)
  moved =
    picture.labels.filter(label => outlines.all(outline => depth_in(outline, label.place) < 0.0))
  expect moved.map(label => label.text) == ["A2", "A4"]
  expect picture.width == 6.56 and picture.height == 3.56
}

test "every patch has one label that can be read, and that leads to it" (
  width: Length,
  height: Length,
  seed: u64,
  finished_width: Inches,
) {
  for picture in sections_of(slashed_block(width, height, seed), finished_width) {
    expect_legible(picture)
  }
}

test "every label can be read in a section that's crowded with strips" {
  block = with_strips(slashed_block(1, 1, 0), 60, each(1, 2))
  for picture in sections_of(block, each(0.001, 0.5, 6)) { expect_legible(picture) }
}

fn expect_clear_pointers(picture: Picture) {
  for index, line in picture.lines {
    expect room_beside(picture, line) > 0.0

    // Two pointers only cross if swapping their labels would take one close to a label or a dot.
    for other in picture.lines[..index] {
      swapped = [Line { ..line, from: other.from }, Line { ..other, from: line.from }]
      expect gap_between([line.from, line.to], [other.from, other.to]) > 0.0
        or swapped.any(pointer => room_beside(picture, pointer) < 0.02)
    }

    for outline in outlines_in(picture) {
      for at, corner in outline {
        expect length_hidden(line, [corner, outline[(at + 1) % outline.size]]) < 0.25
      }
    }
  }
}

// Returns the distance to the nearest label or dot, apart from those at the pointer's own ends.
fn room_beside(picture: Picture, pointer: Line) -> F64 {
  Line { from, to, .. } = pointer
  var room = F64.infinity()
  for box in picture.labels.map(label => box_of(label, :widest_ink)) {
    if gap_between([from], box) > 0.03 { room = min(room, gap_between([from, to], box)) }
  }

  for dot in picture.dots {
    if dot.center != to {
      room = min(room, gap_between([from, to], [dot.center]) - dot.radius)
    }
  }

  room
}

// Returns about how much of the pointer lies on the sewing line.
fn length_hidden(pointer: Line, seam: [Place]) -> F64 {
  Line { from, to, .. } = pointer
  if gap_between([from, to], seam) > 0.005 { return 0.0 }

  spots = List.filled_by(100, step => Place {
    x: from.x + (to.x - from.x) * F64(step) / 100.0,
    y: from.y + (to.y - from.y) * F64(step) / 100.0,
  })

  hidden = spots.count(spot => gap_between([spot], seam) <= 0.005)
  (to.x - from.x).hypot(to.y - from.y) * F64(hidden) / 100.0
}

test "the examples' pointers are clear, however small they're printed" {
  for picture in sections_of(drawing.parse(each(whiskers, house)), each(0.5, 1, 2, 6)) {
    expect_legible(picture)
    expect_clear_pointers(picture)
  }
}

test "pointers are clear among slivers" {
  for picture in sections_of(slashed_block(48, 48, u64(each(0..100))), each(2, 6)) {
    expect_clear_pointers(picture)
  }
}

test "pointers are clear among strips" {
  block = with_strips(slashed_block(100, 100, 0), 16, u64(each(0..50)))
  for picture in sections_of(block, each(3, 6)) { expect_clear_pointers(picture) }
}

test "a label of just over 6 points stays, and one that would be printed as just under is moved" {
  block = drawing.parse("block 300 400\na: 0,0 300,0 300,40 0,40\nb: 0,40 300,40 300,400 0,400")
  expect sections_of(block, 1.001)[0].lines.size == 0
  expect sections_of(block, 1)[0].lines.size == 1
  expect_legible(sections_of(block, each(1, 1.001))[0])
}
