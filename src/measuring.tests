// The tests' own geometry, and their model of a label. Lengths are inches. None of this may call
// the program's code, or a slip there would change both.
import ./printout { Label, Place }

pub const six_points = 6.0 / 72.0

// The browser chooses the font, so a label has no one true box. Choose by what's being tested:
// - `usual_ink` is what a usual font prints. That has to fit inside a patch.
// - `widest_ink` is what the widest common font prints for a W. Nothing else may touch that.
// - `reserved` is the room that quilt sets aside. That decides which sheets are blank, and where a
//   cross can go.
//
// The columns are the widths of a letter and a digit, and the heights above and below the baseline,
// for a label of size 1.
pub table LabelBox | letter: F64 | digit: F64 | above: F64 | below: F64 {
  usual_ink        | 0.6         | 0.6        | 0.7        | 0.0
  widest_ink       | 0.99        | 0.64       | 0.75       | 0.0
  reserved         | 1.0         | 0.65       | 0.85       | 0.15
}

pub fn box_of(label: Label, kind: LabelBox) -> List<Place> {
  Label { text, place, size } = label
  reach = text.bytes.sum(byte => if byte.is_digit() { kind.digit } else { kind.letter }) / 2.0
  [(-reach, -kind.above), (reach, -kind.above), (reach, kind.below), (-reach, kind.below)].map(
    ((x, y)) => Place { x: place.x + x * size, y: place.y + y * size }
  )
}

// The label that a patch would have if it were shrunk to fit. Its size goes by how far the middle
// of the patch is from the nearest side.
pub fn shrunk_label(text: Str, outline: [Place]) -> Label {
  x = outline.sum(corner => corner.x) / F64(outline.size)
  y = outline.sum(corner => corner.y) / F64(outline.size)
  size = min(depth_in(outline, Place { x, y }) * 2.5 / F64(text.size), 0.16)
  Label { text, place: Place { x, y: y + 0.35 * size }, size }
}

// Returns how far inside a convex outline a place is, which is negative if it's outside.
pub fn depth_in(outline: [Place], place: Place) -> F64 { -gap_between([place], outline) }

// Returns the distance between two convex shapes, which is negative if they overlap. A line has two
// corners, and a spot has one. The widest gap runs along or across a line through two corners.
pub fn gap_between(one: [Place], other: [Place]) -> F64 {
  corners = one + other
  var gaps: List<F64> = [gap_toward(1.0, 0.0, one, other)]
  for index, from in corners {
    for to in corners[..index] {
      if to == from { continue }
      gaps.push(gap_toward(to.x - from.x, to.y - from.y, one, other))
      gaps.push(gap_toward(from.y - to.y, to.x - from.x, one, other))
    }
  }

  range_of(gaps).1
}

fn gap_toward(across: F64, down: F64, one: [Place], other: [Place]) -> F64 {
  (low, high) = range_of(one.map(corner => corner.x * across + corner.y * down))
  (other_low, other_high) = range_of(other.map(corner => corner.x * across + corner.y * down))
  max(low - other_high, other_low - high) / across.hypot(down)
}

fn range_of(numbers: [F64]) -> (F64, F64) {
  (numbers.min() else panic("there are none"), numbers.max() else panic("there are none"))
}
