// Finds the order for one section by working backward from the finished piece.
//
// Every piece here is convex, since the block is, and since a piece is only ever divided by a
// straight line. So if just one side of a patch meets the rest, that side runs right across the
// piece, and the patch could have been added last.
import bitset { BitSet }
import ./block { Block, PatchId }
import ./geometry { Line, Segment }
import ./plan { Section }

// A side of a patch, and the patches that lie against it.
pub data Side { segment: Segment, line: Line, neighbors: List<PatchId> = [] }

// Returns the sides of each patch.
pub fn sides_by_patch(block: Block) -> List<List<Side>> {
  var sides = block.patches.map(patch => patch.outline.sides()
    .map(segment => Side { segment, line: segment.line() }))
  for border in block.borders {
    for (id, neighbor) in [(border.left, border.right), (border.right, border.left)] {
      edit side = sides[id].first_where(each => each.segment.covers(border.segment))
        else panic("a border is part of a side of both its patches")
      side.neighbors.push(neighbor)
    }
  }

  sides
}

// Returns the sides that the piece's patches would have if it were drawn alone.
pub fn sides_alone(sides: [List<Side>], piece: BitSet) -> List<List<Side>> {
  ids = piece.list()
  ids.map(id => sides[id].map(side => Side {
    ..side,
    neighbors: side.neighbors.filter_map(neighbor => ids.find(neighbor)),
  }))
}

// The patches that came off a piece, in that order, with their seams, and those that are left.
pub data Peeled { patches: List<PatchId>, seams: List<Segment>, rest: BitSet }

// Returns none if the piece can't be sewn on one paper, beginning with `first` if that's given.
pub fn peel(sides: [List<Side>], piece: BitSet, first: PatchId? = none) -> Section? {
  claim if result is some(section) and first is some(id) and piece.has(id) {
    section.patches[0] == id
  }

  Peeled { patches, seams, rest } = peel_loose(sides, piece, first)
  if rest.count() > 1 { return none }
  Section { patches: rest.list() + patches.reversed(), seams: seams.reversed() }
}

// Taking a patch off never stops another from coming off, so there's no need to backtrack. The
// patch that's drawn latest comes off first, which keeps the sewing close to the order of the
// drawing. `first` never comes off.
pub fn peel_loose(sides: [List<Side>], piece: BitSet, first: PatchId? = none) -> Peeled {
  claim every id: PatchId {
    piece.has(id) == (result.rest.has(id) or result.patches.has(id))
  }

  claim result.patches.size == result.seams.size
  claim if first is some(id) { not result.patches.has(id) }

  var rest = copy piece, finders = List.filled(sides.size, SeamFinder {})
  var loose = Heap.of(
    piece.list().filter(id => finders[id].only_seam(sides[id], piece) is not none),
    is_later,
  )
  var patches = List<PatchId>(), seams = List<Segment>()
  size = piece.count()
  while patches.size < size - 1 {
    id = loose.pop(is_later) else break
    if first == id or not rest.remove(id) { continue }

    seam = finders[id].only_seam(sides[id], rest) else panic("a loose patch stays loose")
    patches.push(id)
    seams.push(seam.segment)
    for neighbor in seam.neighbors {
      if finders[neighbor].only_seam(sides[neighbor], rest) is not none {
        loose.push(neighbor, is_later)
      }
    }
  }

  Peeled { patches, seams, rest }
}

pub fn Side.is_inside(self, piece: BitSet) -> Bool { @neighbors.any(id => piece.has(id)) }

// Where a patch's first two seams were last found among its sides. A piece only shrinks as it's
// peeled, so each search can go on from there.
type SeamFinder { first: Size = 0, second: Size = 0 }

fn SeamFinder.only_seam(edit self, sides: [Side], piece: BitSet) -> read Side? {
  @first = next_seam(sides, piece, @first)
  @second = next_seam(sides, piece, max(@second, @first + 1))
  if @second < sides.size { return none }
  sides.get(@first)
}

// The result is past the last side if there's no seam from `start` on.
fn next_seam(sides: [Side], piece: BitSet, start: Size) -> Size {
  var index = start
  while index < sides.size and not sides[index].is_inside(piece) { index += 1 }
  index
}

fn is_later(first: PatchId, second: PatchId) -> Bool { first > second }
