// Finds the straight lines that divide a convex piece without crossing a patch.
import bitset { BitSet }
import ./geometry { Line, Point, Segment }
import ./patchwork { Patchwork, Side }

// A seam that runs right across a piece, and the patches on each side of it.
pub data Cut { seam: Segment, left: BitSet, right: BitSet }

// All of a piece's seams along one line. If `sewn` is less than the span's length, a patch lies
// across the line between two of them.
pub data Run { span: Segment, sewn: Int }

// The patch that's drawn first is always on the left of a cut.
pub fn cuts_of(patchwork: Patchwork, piece: BitSet) -> List<Cut> {
  spans_across(patchwork, piece).map(span => cut_along(patchwork, piece, span))
}

// Returns the middle one of the piece's cuts, going by where they start, without making the others.
pub fn middle_cut(patchwork: Patchwork, piece: BitSet) -> Cut? {
  spans = spans_across(patchwork, piece).sorted_by(span => (span.from, span.to))
  cut_along(patchwork, piece, try spans.get(spans.size / 2))
}

pub fn spans_across(patchwork: Patchwork, piece: BitSet) -> List<Segment> {
  var rim = Set<Point>()
  for id in piece.iter() {
    for side in patchwork.sides[id] {
      if not side.is_inside(piece) { rim.add(side.segment.from) }
    }
  }

  runs_of(patchwork, piece)
    .filter(
      run => run.sewn == run.span.grid_length() and rim.has(run.span.from) and rim.has(run.span.to)
    )
    .map(run => run.span)
}

pub fn runs_of(patchwork: Patchwork, piece: BitSet) -> List<Run> {
  var runs = Map<Line, Run>()
  for id in piece.iter() {
    for side in patchwork.sides[id] {
      // Each seam is seen from both of its patches, and it's ascending for just one of them.
      if not side.segment.is_ascending() or not side.is_inside(piece) { continue }

      edit run = runs.get_or_insert(side.line, Run { span: side.segment, sewn: 0 })
      if side.segment.from < run.span.from { run.span.from = side.segment.from }
      if side.segment.to > run.span.to { run.span.to = side.segment.to }
      run.sewn += side.segment.grid_length()
    }
  }

  runs.values()
}

// Returns true if any part of the patch is to the right of the segment's line.
pub fn reaches_right_of(patch: [Side], segment: Segment) -> Bool {
  patch.any(side => segment.side_of(side.segment.from) > 0)
}

pub fn cut_along(patchwork: Patchwork, piece: BitSet, span: Segment) -> Cut {
  first = piece.first_from(0) else panic("a piece with a seam has patches")
  seam = if reaches_right_of(patchwork.sides[first], span) { span.reversed() } else { span }

  var left = BitSet(), right = BitSet()
  for id in piece.iter() {
    if reaches_right_of(patchwork.sides[id], seam) { right.add(id) } else { left.add(id) }
  }

  Cut { seam, left, right }
}
