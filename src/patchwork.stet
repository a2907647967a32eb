// A block as the search sees it: the sides of its patches, and what lies against each side. A piece
// of the block is a set of its patches.
import bitset { BitSet }
import ./block { Block, PatchId }
import ./geometry { Line, Segment }

// A side of a patch, and the patches that lie against it.
pub data Side { segment: Segment, line: Line, neighbors: List<PatchId> = [] }

// `sides[id]` goes round the patch with that id.
pub type Patchwork { pub readonly sides: List<List<Side>> }

pub fn Patchwork.new(block: Block) -> Patchwork {
  var sides = block.patches.map(patch => patch.outline.sides()
    .map(segment => Side { segment, line: segment.line() }))
  for border in block.borders {
    for (id, neighbor) in [(border.left, border.right), (border.right, border.left)] {
      edit side = sides[id].first_where(each => each.segment.covers(border.segment))
        else panic("a border is part of a side of both its patches")
      side.neighbors.push(neighbor)
    }
  }

  Patchwork { sides }
}

pub fn Patchwork.patch_count(self) -> Size { @sides.size }

// Returns the piece that has every patch.
pub fn Patchwork.whole(self) -> BitSet { BitSet().complement(@patch_count()) }

// Returns the piece as if it were drawn alone, so its patches have new ids.
pub fn Patchwork.alone(self, piece: BitSet) -> Patchwork {
  ids = piece.list()
  sides = ids.map(id => @sides[id].map(side => Side {
    ..side,
    neighbors: side.neighbors.filter_map(neighbor => ids.find(neighbor)),
  }))

  Patchwork { sides }
}

pub fn Side.is_inside(self, piece: BitSet) -> Bool { @neighbors.any(id => piece.has(id)) }
