// Divides a large block by cutting it into rows, and giving each to the exact search as if it were
// drawn alone. A column counts as an upright row.
import bitset { BitSet }
import parallel
import ./cuts { cut_along, spans_across }
import ./division { Division }
import ./exact_search
import ./geometry { Segment }
import ./patchwork { Patchwork }
import ./peeling { peel }

// Uses the rows, unless the columns give fewer sections. Returns none if neither can be used. The
// block mustn't have a tangle.
pub fn divide(patchwork: Patchwork) -> Division? {
  whole = patchwork.whole()
  spans = spans_across(patchwork, whole).sorted_by(span => span.from)
  level = spans.filter(span => span.from.y == span.to.y)
  upright = spans.filter(span => span.from.x == span.to.x)
  [level, upright]
    .filter(seams => not seams.is_empty())
    .filter_map(seams => divide_along(patchwork, whole, seams))
    .min_by(division => division.section_count())
}

// The seams are parallel, and in order. Returns none if a row that needs dividing is too large.
fn divide_along(patchwork: Patchwork, piece: BitSet, seams: [Segment]) -> Division? {
  if peel(patchwork, piece) is not none { return :section }
  if seams.is_empty() { return exact_search.divide(patchwork.alone(piece)) }

  cut = cut_along(patchwork, piece, seams[seams.size / 2])
  on_left = seams.filter(seam => cut.seam.side_of(seam.from) < 0)
  on_right = seams.filter(seam => cut.seam.side_of(seam.from) > 0)
  (left, right) = parallel.both_complete(
    () => divide_along(patchwork, cut.left, on_left),
    () => divide_along(patchwork, cut.right, on_right),
  )
  :cut(cut.seam, try left, try right)
}
