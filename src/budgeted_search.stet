// Looks for the cuts that divide a block of any size into few sections, within a budget of effort.
// They're only sure to be the fewest if it doesn't have to stop early.
import bitset { BitSet }
import ./cuts { Cut, cuts_of, middle_cut }
import ./division { Division, Proposal }
import ./geometry { Segment }
import ./patchwork { Patchwork }
import ./peeling { peel }

// The number of ways to divide a block can grow exponentially. After this much effort, which is
// about a second's worth, each remaining piece takes its most promising cut. That can cost extra
// sections, but never an order. Effort counts the patches that are looked at, and not the time, so
// that a drawing always gets the same pattern.
pub const default_effort = 10_000_000

pub fn divide(patchwork: Patchwork, effort: Int) -> Proposal {
  var divider = Divider.new(patchwork, effort)
  division = divider.division_of(patchwork.whole())
  Proposal { division, is_fewest: not divider.has_stopped_early }
}

// A piece with no cut is either one section or a tangle, and counts as one in both cases.
data Choice { section_count: Int, cut: Cut? }

type Divider {
  patchwork: Patchwork,
  effort_left: Int,
  overdraft: Int,  // how far below zero the effort may go, for ranking cuts
  choices: Map<List<u64>, Choice> = Map(),
  has_stopped_early: Bool = false,  // whether a cut that may be better went untried
}

// Just ranking the cuts can take the cube of the number of patches. The overdraft is enough for a
// grid of any size, and after it each remaining piece is cut in the middle.
fn Divider.new(take patchwork: Patchwork, effort: Int) -> Divider {
  overdraft = effort + 2 * patchwork.patch_count() * patchwork.patch_count()
  Divider { patchwork, effort_left: effort, overdraft }
}

fn Divider.division_of(edit self, piece: BitSet) -> Division {
  if peel(@patchwork, piece) is not none { return :section }
  cut = @choose(piece).cut else return :tangle
  :cut(cut.seam, @division_of(cut.left), @division_of(cut.right))
}

fn Divider.choose(edit self, piece: BitSet) -> Choice {
  if @choices.get(piece.key()) is some(known) { return known }

  choice = if peel(@patchwork, piece) is none {
    @try_cuts(piece)
  } else {
    Choice { section_count: 1, cut: none }
  }

  @choices[piece.key()] = choice
  choice
}

fn Divider.try_cuts(edit self, piece: BitSet) -> Choice {
  is_hurried = @is_overdrawn()
  cuts = @ranked_cuts(piece)
  @effort_left -= piece.count() * (cuts.size + 1)

  var best = Choice { section_count: 1, cut: none }, lower_bound = 2, untried = cuts.size
  for cut in take cuts {
    untried -= 1
    left = @choose(cut.left).section_count
    right = @choose(cut.right).section_count
    if best.cut is none or left + right < best.section_count {
      best = Choice { section_count: left + right, cut }
    }

    // A piece needs at least as many sections as any part that can be cut from it.
    lower_bound = max(lower_bound, max(left, right))
    if best.section_count <= lower_bound { break }
    if @effort_left <= 0 {
      if untried > 0 or is_hurried { @has_stopped_early = true }
      break
    }
  }

  best
}

// The most promising cut comes first: the one that puts the most patches into finished sections,
// and then the most even one.
fn Divider.ranked_cuts(self, piece: BitSet) -> List<Cut> {
  if @is_overdrawn() {
    cut = middle_cut(@patchwork, piece) else return []
    return [cut]
  }

  cuts_of(@patchwork, piece)
    .map(cut => (@finished_size(cut.left) + @finished_size(cut.right), cut))
    .sorted_by(((finished, cut)) => (-finished, max(cut.left.count(), cut.right.count())))
    .map(((_, cut)) => cut)
}

fn Divider.is_overdrawn(self) -> Bool { @effort_left < -@overdraft }

fn Divider.finished_size(self, piece: BitSet) -> Int {
  if peel(@patchwork, piece) is none { 0 } else { piece.count() }
}
