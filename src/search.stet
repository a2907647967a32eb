// Finds a sewing order for a block, dividing it into sections where peeling fails.
import bitset { BitSet }
import ./block { Block }
import ./dividing { Divider, default_effort }
import ./peeling { peel, sides_by_patch }
import ./plan { Join, Plan, Section }

// Each tangle is a piece of several patches that no straight line divides. A cut can't pass through
// one, so the tangles are the same whichever cuts are chosen, and any of them rules out every
// order.
pub data NoOrder { tangles: List<BitSet> }

type Search {
  divider: Divider,
  sections: List<Section> = [],
  joins: List<Join> = [],
  tangles: List<BitSet> = [],
}

pub fn find_plan(block: Block, effort: Int = default_effort) -> Plan {
  var search = Search { divider: Divider.new(sides_by_patch(block), effort) }
  search.assemble(BitSet().complement(block.patches.size))
  if not search.tangles.is_empty() {
    fail NoOrder { tangles: search.tangles.sorted_by(tangle => tangle.list()) }
  }

  Plan.checked(block, search.sections, search.joins)
    else panic("the search found an order that can't be sewn")
}

// Adds the piece's sections, and the joins that put them together.
fn Search.assemble(edit self, piece: BitSet) {
  if peel(@divider.sides, piece) is some(section) { return @sections.push(section) }
  cut = @divider.best_cut(piece) else return @tangles.push(piece)

  start = @sections.size
  @assemble(cut.left)
  middle = @sections.size
  @assemble(cut.right)
  if @tangles.is_empty() {
    @joins.push(Join { start, middle, end: @sections.size, seam: cut.seam })
  }
}
