// What each way of searching returns: the cuts that divide a block into sections.
import ./geometry { Segment }

// How a piece is divided. Its earliest patch is on the left of a cut. No patch is named, so a row
// can be divided as if it were a block of its own.
pub type Division = section | tangle | cut(seam: Segment, left: Division, right: Division)

pub fn Division.section_count(self) -> Int {
  if self is :cut(_, left, right) { left.section_count() + right.section_count() } else { 1 }
}

pub fn Division.has_tangle(self) -> Bool {
  match self {
    :section => false
    :tangle => true
    :cut(_, left, right) => left.has_tangle() or right.has_tangle()
  }
}

// `is_fewest` is true if no division can have fewer sections.
pub data Proposal { division: Division, is_fewest: Bool }
