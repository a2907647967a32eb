// Mends a search that stopped early, by cutting the block into rows and dividing each as if it were
// drawn alone. A column counts as an upright row.
import bitset { BitSet }
import ./cuts { cut_along, spans_across }
import ./dividing { Division, Proposal, divide }
import ./geometry { Segment }
import ./peeling { Side, peel, sides_alone }

// Each row gets the whole effort, which would take too long for larger ones.
const max_patches = 60

pub fn best_division(sides: [List<Side>], effort: Int) -> Proposal {
  var best = divide(sides, effort)
  if best.is_fewest or best.division.has_tangle() { return best }

  whole = BitSet().complement(sides.size)
  spans = spans_across(sides, whole).sorted_by(span => span.from)
  level = spans.filter(span => span.from.y == span.to.y)
  upright = spans.filter(span => span.from.x == span.to.x)
  for seams in [level, upright] {
    if not seams.is_empty() and by_rows(sides, whole, seams, effort) is some(division) {
      keep_if_fewer(edit best.division, division)
    }
  }

  best
}

// A tie changes nothing, so that a block keeps the pattern that a quilter may have printed.
fn keep_if_fewer(edit best: Division, take other: Division) {
  if other.section_count() < best.section_count() { best = other }
}

// The seams are parallel, and in order. Returns none if a row that needs dividing is too large.
fn by_rows(sides: [List<Side>], piece: BitSet, seams: [Segment], effort: Int) -> Division? {
  if peel(sides, piece) is not none { return :section }
  if seams.is_empty() { return divide_row(sides_alone(sides, piece), effort) }

  cut = cut_along(sides, piece, seams[seams.size / 2])
  on_left = seams.filter(seam => cut.seam.side_of(seam.from) < 0)
  on_right = seams.filter(seam => cut.seam.side_of(seam.from) > 0)
  left = try by_rows(sides, cut.left, on_left, effort)
  right = try by_rows(sides, cut.right, on_right, effort)
  :cut(cut.seam, left, right)
}

fn divide_row(sides: [List<Side>], effort: Int) -> Division? {
  if sides.size > max_patches { return none }
  best_division(sides, effort).division
}
