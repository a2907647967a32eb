// Finds the order for one section by working backward from the finished piece.
//
// Every piece here is convex, since the block is, and since a piece is only ever divided by a
// straight line. So if just one side of a patch meets the rest, that side runs right across the
// piece, and the patch could have been added last.
import bitset { BitSet }
import ./block { PatchId }
import ./geometry { Segment }
import ./patchwork { Patchwork, Side }
import ./plan { Section }

// The patches that came off a piece, in that order, with their seams, and those that are left.
pub data Peeled { patches: List<PatchId>, seams: List<Segment>, rest: BitSet }

// Returns none if the piece can't be sewn on one paper, beginning with `first` if that's given.
pub fn peel(patchwork: Patchwork, piece: BitSet, first: PatchId? = none) -> Section? {
  claim if result is some(section) and first is some(id) and piece.has(id) {
    section.patches[0] == id
  }

  Peeled { patches, seams, rest } = peel_loose(patchwork, piece, first)
  if rest.count() > 1 { return none }
  Section { patches: rest.list() + patches.reversed(), seams: seams.reversed() }
}

// Taking a patch off never stops another from coming off, so there's no need to backtrack. The
// patch that's drawn latest comes off first, which keeps the sewing close to the order of the
// drawing. `first` never comes off.
pub fn peel_loose(patchwork: Patchwork, piece: BitSet, first: PatchId? = none) -> Peeled {
  claim every id: PatchId {
    piece.has(id) == (result.rest.has(id) or result.patches.has(id))
  }

  claim result.patches.size == result.seams.size
  claim if first is some(id) { not result.patches.has(id) }

  var rest = copy piece, finders = List.filled(patchwork.patch_count(), SeamFinder {})
  var loose = Heap.of(
    piece.list().filter(id => finders[id].only_seam(patchwork.sides[id], piece) is not none),
    is_later,
  )
  var patches = List<PatchId>(), seams = List<Segment>()
  size = piece.count()
  while patches.size < size - 1 {
    id = loose.pop(is_later) else break
    if first == id or not rest.remove(id) { continue }

    seam = finders[id].only_seam(patchwork.sides[id], rest) else panic("a loose patch stays loose")
    patches.push(id)
    seams.push(seam.segment)
    for neighbor in seam.neighbors {
      if finders[neighbor].only_seam(patchwork.sides[neighbor], rest) is not none {
        loose.push(neighbor, is_later)
      }
    }
  }

  Peeled { patches, seams, rest }
}

// Where a patch's first two seams were last found among its sides. A piece only shrinks as it's
// peeled, so each search can go on from there.
type SeamFinder { first: Size = 0, second: Size = 0 }

fn SeamFinder.only_seam(edit self, sides: [Side], piece: BitSet) -> read Side? {
  @first = next_seam(sides, piece, @first)
  @second = next_seam(sides, piece, max(@second, @first + 1))
  if @second < sides.size { return none }
  sides.get(@first)
}

// The result is past the last side if there's no seam from `start` on.
fn next_seam(sides: [Side], piece: BitSet, start: Size) -> Size {
  var index = start
  while index < sides.size and not sides[index].is_inside(piece) { index += 1 }
  index
}

fn is_later(first: PatchId, second: PatchId) -> Bool { first > second }
