// Mends a search that stopped early, by solving a small block outright, or else by cutting it into
// rows and dividing each as if it were drawn alone. A column counts as an upright row.
import bitset { BitSet }
import parallel
import ./cuts { cut_along, spans_across }
import ./dividing { Division, Proposal, divide }
import ./fewest { fewest_sections }
import ./geometry { Segment }
import ./patchwork { Patchwork }
import ./peeling { peel }

pub fn best_division(patchwork: Patchwork, effort: Int) -> Proposal {
  // The first search's division is only given up for fewer sections.
  claim any divide(_, _) returned first {
    result.division == first.division
      or result.division.section_count() < first.division.section_count()
  }

  claim if patchwork.patch_count() <= 60 and not result.is_fewest { result.division.has_tangle() }

  var best = divide(patchwork, effort)
  if best.is_fewest or best.division.has_tangle() { return best }

  if fewest_sections(patchwork) is some(fewest) {
    keep_if_fewer(edit best.division, fewest)
    return Proposal { ..best, is_fewest: true }
  }

  whole = patchwork.whole()
  spans = spans_across(patchwork, whole).sorted_by(span => span.from)
  level = spans.filter(span => span.from.y == span.to.y)
  upright = spans.filter(span => span.from.x == span.to.x)
  for seams in [level, upright] {
    if not seams.is_empty() and by_rows(patchwork, whole, seams) is some(division) {
      keep_if_fewer(edit best.division, division)
    }
  }

  best
}

// A tie changes nothing, so that a block keeps the pattern that a quilter may have printed.
fn keep_if_fewer(edit best: Division, take other: Division) {
  if other.section_count() < best.section_count() { best = other }
}

// The seams are parallel, and in order. Returns none if a row that needs dividing is too large.
fn by_rows(patchwork: Patchwork, piece: BitSet, seams: [Segment]) -> Division? {
  if peel(patchwork, piece) is not none { return :section }
  if seams.is_empty() { return fewest_sections(patchwork.alone(piece)) }

  cut = cut_along(patchwork, piece, seams[seams.size / 2])
  on_left = seams.filter(seam => cut.seam.side_of(seam.from) < 0)
  on_right = seams.filter(seam => cut.seam.side_of(seam.from) > 0)
  (left, right) = parallel.both_complete(
    () => by_rows(patchwork, cut.left, on_left),
    () => by_rows(patchwork, cut.right, on_right),
  )
  :cut(cut.seam, try left, try right)
}
