// Finds a sewing order for a block, dividing it into sections where peeling fails.
//
// This is the top of the search. `best_division` chooses where to cut the block, peeling.stet
// orders each section, and `find_plan` has the answer checked by plan.stet or obstacles.stet.
import bitset { BitSet }
import ./block { Block }
import ./budgeted_search { default_effort }
import ./cuts { cut_along }
import ./division { Division, Proposal }
import ./exact_search
import ./obstacles {
  are_tangles, has_no_order, is_knot, needs_sections, tangle_rules_out_every_order,
}
import ./patchwork { Patchwork }
import ./peeling { peel, peel_loose }
import ./plan { Join, Plan, Section, is_sewable, is_tangle }
import ./rows

// Each tangle is a piece of several patches that no straight line divides. A cut can't pass through
// one, so the tangles are the same whichever cuts are chosen, and any of them rules out every
// order.
pub data NoOrder { tangles: List<BitSet> }

// `is_fewest` is true if the search is sure that no order has fewer sections.
pub data Found { plan: Plan, is_fewest: Bool }

type Search {
  patchwork: read Patchwork,
  sections: List<Section> = [],
  joins: List<Join> = [],
  tangles: List<BitSet> = [],
}

pub fn find_plan(block: Block, effort: Int = default_effort) -> Found {
  claim if succeeds { is_sewable(block, result.plan.sections, result.plan.joins) }

  // There's only said to be no order if there is none, and no line divides a group that's named.
  claim if fails { has_no_order(block) }
  claim if fails NoOrder { tangles } {
    tangles.size > 0 and every tangle in tangles { is_tangle(block, tangle.list()) }
  }

  // A block is only divided if it can't be sewn on one paper.
  claim if succeeds and result.plan.sections.size > 1 { needs_sections(block) }

  patchwork = Patchwork.new(block)
  whole = patchwork.whole()
  best = best_division(patchwork, effort)
  var search = Search { patchwork }
  search.assemble(whole, best.division)
  if not search.tangles.is_empty() {
    tangles = search.tangles.sorted_by(tangle => tangle.list())
    if not are_tangles(block, tangles) {
      panic("the search gave up on a group that a line may divide")
    }

    proof tangle_rules_out_every_order(block, tangles[0].list())
    fail NoOrder { tangles }
  }

  if search.sections.size > 1 and not is_knot(block, peel_loose(patchwork, whole).rest) {
    panic("the search divided a block that may not need it")
  }

  plan = Plan.checked(block, search.sections, search.joins)
    else panic("the search found an order that can't be sewn")
  Found { plan, is_fewest: best.is_fewest }
}

// The budgeted search always runs first. If it stops early, a small block goes to the exact search,
// and a larger one is tried by its rows and columns.
//
// A small block can't go straight to the exact search, for two reasons. Only the budgeted search
// finds tangles. And the two may cut a block differently for the same number of sections, so a
// pattern that a quilter has already printed would change.
fn best_division(patchwork: Patchwork, effort: Int) -> Proposal {
  // The budgeted search's division is only given up for fewer sections.
  claim any budgeted_search.divide(_, _) returned budgeted {
    result.division == budgeted.division
      or result.division.section_count() < budgeted.division.section_count()
  }

  claim if patchwork.sides.size <= 60 and not result.is_fewest { result.division.has_tangle() }

  var best = budgeted_search.divide(patchwork, effort)
  if best.is_fewest or best.division.has_tangle() { return best }

  if exact_search.divide(patchwork) is some(fewest) {
    keep_if_fewer(edit best.division, fewest)
    best.is_fewest = true
  } else if rows.divide(patchwork) is some(by_rows) {
    keep_if_fewer(edit best.division, by_rows)
  }

  best
}

fn keep_if_fewer(edit best: Division, take other: Division) {
  if other.section_count() < best.section_count() { best = other }
}

// Adds the piece's sections, and the joins that put them together.
fn Search.assemble(edit self, piece: BitSet, division: Division) {
  if division is :section {
    return @sections.push(peel(@patchwork, piece) else panic("a section peels"))
  }

  :cut(seam, left, right) = division else return @tangles.push(piece)

  cut = cut_along(@patchwork, piece, seam)
  start = @sections.size
  @assemble(cut.left, left)
  middle = @sections.size
  @assemble(cut.right, right)
  if @tangles.is_empty() {
    @joins.push(Join { start, middle, end: @sections.size, seam: cut.seam })
  }
}
