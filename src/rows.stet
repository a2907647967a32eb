// Mends a search that stopped early, by solving a small block outright, or else by cutting it into
// rows and dividing each as if it were drawn alone. A column counts as an upright row.
import bitset { BitSet }
import parallel
import ./cuts { cut_along, spans_across }
import ./dividing { Division, Proposal, divide }
import ./fewest { fewest_sections }
import ./geometry { Segment }
import ./peeling { Side, peel, sides_alone }

pub fn best_division(sides: [List<Side>], effort: Int) -> Proposal {
  // The first search's division is only given up for fewer sections.
  claim any divide(_, _) returned first {
    result.division == first.division
      or result.division.section_count() < first.division.section_count()
  }

  claim if sides.size <= 60 and not result.is_fewest { result.division.has_tangle() }

  var best = divide(sides, effort)
  if best.is_fewest or best.division.has_tangle() { return best }

  if fewest_sections(sides) is some(fewest) {
    keep_if_fewer(edit best.division, fewest)
    return Proposal { ..best, is_fewest: true }
  }

  whole = BitSet().complement(sides.size)
  spans = spans_across(sides, whole).sorted_by(span => span.from)
  level = spans.filter(span => span.from.y == span.to.y)
  upright = spans.filter(span => span.from.x == span.to.x)
  for seams in [level, upright] {
    if not seams.is_empty() and by_rows(sides, whole, seams) is some(division) {
      keep_if_fewer(edit best.division, division)
    }
  }

  best
}

// A tie changes nothing, so that a block keeps the pattern that a quilter may have printed.
fn keep_if_fewer(edit best: Division, take other: Division) {
  if other.section_count() < best.section_count() { best = other }
}

// The seams are parallel, and in order. Returns none if a row that needs dividing is too large.
fn by_rows(sides: [List<Side>], piece: BitSet, seams: [Segment]) -> Division? {
  if peel(sides, piece) is not none { return :section }
  if seams.is_empty() { return fewest_sections(sides_alone(sides, piece)) }

  cut = cut_along(sides, piece, seams[seams.size / 2])
  on_left = seams.filter(seam => cut.seam.side_of(seam.from) < 0)
  on_right = seams.filter(seam => cut.seam.side_of(seam.from) > 0)
  (left, right) = parallel.both_complete(
    () => by_rows(sides, cut.left, on_left),
    () => by_rows(sides, cut.right, on_right),
  )
  :cut(cut.seam, try left, try right)
}
