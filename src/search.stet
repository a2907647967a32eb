// Finds a sewing order for a block, dividing it into sections where peeling fails.
import bitset { BitSet }
import ./block { Block }
import ./cuts { Cut, cuts_of }
import ./peeling { Side, peel, sides_by_patch }
import ./plan { Join, Plan, Section }

// Each tangle is a piece of several patches that no straight line divides. A cut can't pass through
// one, so the tangles are the same whichever cuts are chosen, and any of them rules out every
// order.
pub data NoOrder { tangles: List<BitSet> }

type Search {
  sides: List<List<Side>>,
  sections: List<Section> = [],
  joins: List<Join> = [],
  tangles: List<BitSet> = [],
}

pub fn find_plan(block: Block) -> Plan {
  var search = Search { sides: sides_by_patch(block) }
  search.assemble(BitSet().complement(block.patches.size))
  if not search.tangles.is_empty() {
    fail NoOrder { tangles: search.tangles.sorted_by(tangle => tangle.list()) }
  }

  Plan.checked(block, search.sections, search.joins)
    else panic("the search found an order that can't be sewn")
}

// Adds the piece's sections, and the joins that put them together.
fn Search.assemble(edit self, piece: BitSet) {
  if peel(@sides, piece) is some(section) { return @sections.push(section) }
  cut = @ranked_cuts(piece).first() else return @tangles.push(piece)

  start = @sections.size
  @assemble(cut.left)
  middle = @sections.size
  @assemble(cut.right)
  if @tangles.is_empty() {
    @joins.push(Join { start, middle, end: @sections.size, seam: cut.seam })
  }
}

// The most promising cut comes first: the one that puts the most patches into finished sections,
// and then the most even one.
fn Search.ranked_cuts(self, piece: BitSet) -> List<Cut> {
  cuts_of(@sides, piece)
    .map(cut => (@finished_size(cut.left) + @finished_size(cut.right), cut))
    .sorted_by(((finished, cut)) => (-finished, max(cut.left.count(), cut.right.count())))
    .map(((_, cut)) => cut)
}

fn Search.finished_size(self, piece: BitSet) -> Int {
  if peel(@sides, piece) is none { 0 } else { piece.count() }
}
