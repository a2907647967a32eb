// Always finds the fewest sections for a small block, quickly enough to do so for every row of a
// large one. It keeps each set in one word, and only tries the cuts that can help. It's tested
// against the budgeted search, so keep the two separate.
import bitset { BitSet }
import ./cuts { cuts_of, reaches_right_of, runs_of }
import ./division { Division }
import ./geometry { Point, Segment }
import ./patchwork { Patchwork }

const max_patches = 60

// These have a bit for each patch, or for each line that has a seam on it. A block with no tangle
// has fewer such lines than patches.
type Patches = u64
type Lines = u64

// The patches that reach to each side of a line. One that lies across it is in both.
data Halves { left: Patches, right: Patches }

// A corner, with the patches round it, the lines that touch it and those that run on through it.
data Junction { patches: Patches, touching: Lines, through: Lines }

// A patch that was peeled off. It's on the left of its seam.
data Loose { patch: Patches, seam: Halves }

// `part` is one side of the first cut, or the whole piece if it needs none.
data Choice { section_count: Int, part: Patches }

type Solver {
  lines: List<Halves>,
  junctions: List<Junction>,
  choices: Map<Patches, Choice> = Map(),
}

// The block mustn't have a tangle. Returns none if it's too large.
pub fn divide(patchwork: Patchwork) -> Division? {
  claim (result is none) == (patchwork.patch_count() > 60)

  if patchwork.patch_count() > max_patches { return none }

  whole = patchwork.whole()
  spans = runs_of(patchwork, whole).map(run => run.span)
  corners = Set.of(patchwork.sides.flat_map(patch => patch.map(side => side.segment.from)))
  var solver = Solver {
    lines: spans.map(span => Halves.new(patchwork, span)),
    junctions: corners
      .map(corner => Junction.new(patchwork, spans, corner))
      .filter(junction => junction.through != 0),
  }

  solver.division_of(patchwork, whole)
}

fn Solver.division_of(edit self, patchwork: Patchwork, piece: BitSet) -> Division {
  choice = @choose(patches_in(piece))
  if choice.section_count == 1 { return :section }

  cuts = cuts_of(patchwork, piece)
  cut = cuts.first_where(each => [patches_in(each.left), patches_in(each.right)].has(choice.part))
    else panic("a line that parts a piece is one of its cuts")
  :cut(cut.seam, @division_of(patchwork, cut.left), @division_of(patchwork, cut.right))
}

// A cut among the loose patches is only worth making if they're in the way of one through the knot.
fn Solver.choose(edit self, piece: Patches) -> Choice {
  if @choices.get(piece) is some(known) { return known }

  var loose = List<Loose>(), best = Choice { section_count: 1, part: piece }, lower_bound = 2
  knot = knot_of(@lines, piece, peeled => loose.push(peeled))
  for line in @useful_lines(knot) {
    trims = seams_in_way(line, loose)
    var rest = piece
    for seam in trims { rest &= seam.right }

    left = @choose(rest & line.left).section_count
    right = @choose(rest & line.right).section_count
    section_count = trims.size + left + right
    if best.part == piece or section_count < best.section_count {
      best = Choice { section_count, part: piece & (trims.last() else line).left }
    }

    // A piece needs at least as many sections as any part that can be cut from it.
    lower_bound = max(lower_bound, max(left, right))
    if best.section_count <= lower_bound { break }
  }

  @choices[piece] = best
  best
}

// Returns the knot that's left when no more patches come off. For a section, that's one patch.
fn knot_of(lines: [Halves], piece: Patches, note: fn(Loose)) -> Patches {
  var rest = piece, earlier: Patches = 0
  while rest != earlier {
    earlier = rest
    for line in lines {
      if not line.cuts(rest) { continue }

      seam = if (line.left & rest).count_ones() == 1 { line } else { line.reversed() }
      patch = seam.left & rest
      if patch.count_ones() == 1 {
        note(Loose { patch, seam })
        rest &= seam.right
      }
    }
  }

  rest
}

// Returns the seams that have to be cut before the line can be, innermost first. Each trims off one
// section, with any blockers that are wholly beyond it, but may have others in its own way.
fn seams_in_way(line: Halves, loose: [Loose]) -> List<Halves> {
  var seams = List<Halves>(), blockers = line.across()
  for Loose { patch, seam } in reverse loose {
    if (patch & blockers) != 0 {
      seams.push(seam)
      blockers = (blockers & seam.right) | seam.across()
    }
  }

  seams
}

// Some best division first parts the knot along one of these lines. Every division has a join that
// parts the innermost knot. If that doesn't run right across the knot, it ends against another
// join, and so on, until one does. Cutting along that one first gives the same sections.
fn Solver.useful_lines(self, knot: Patches) -> List<Halves> {
  innermost = @innermost_knot(knot)
  var useful = bits_where(@lines, line => line.cuts(innermost)), earlier: Lines = 0
  while useful != earlier {
    earlier = useful
    for junction in @junctions {
      is_inside = (junction.patches & knot) == junction.patches
      if is_inside and (junction.touching & useful) != 0 { useful |= junction.through }
    }
  }

  var lines = List<Halves>()
  for index, line in @lines {
    if (useful & bit(index)) != 0 and line.cuts(knot) { lines.push(line) }
  }

  lines
}

// Any knot within this one would do, but a smaller one leaves fewer lines to try.
fn Solver.innermost_knot(self, knot: Patches) -> Patches {
  var innermost = knot, nearby = copy @lines
  for line in @lines {
    for half in [line.left, line.right] {
      if not line.cuts(innermost) { break }

      inner = knot_of(nearby, innermost & half, _ => {})
      if inner.count_ones() > 1 {
        innermost = inner
        nearby.retain(each => each.meets(inner))
      }
    }
  }

  innermost
}

fn Halves.new(patchwork: Patchwork, span: Segment) -> Halves {
  Halves {
    left: bits_where(patchwork.sides, patch => reaches_right_of(patch, span.reversed())),
    right: bits_where(patchwork.sides, patch => reaches_right_of(patch, span)),
  }
}

fn Halves.reversed(self) -> Halves { Halves { left: @right, right: @left } }

fn Halves.across(self) -> Patches { @left & @right }

fn Halves.meets(self, piece: Patches) -> Bool { (@left & piece) != 0 and (@right & piece) != 0 }

fn Halves.cuts(self, piece: Patches) -> Bool { (@across() & piece) == 0 and @meets(piece) }

fn Junction.new(patchwork: Patchwork, spans: [Segment], corner: Point) -> Junction {
  Junction {
    patches: bits_where(patchwork.sides, patch => patch.any(side => side.segment.has(corner))),
    touching: bits_where(spans, span => span.has(corner)),
    through: bits_where(spans, span => span.has(corner) and span.from < corner < span.to),
  }
}

fn patches_in(piece: BitSet) -> Patches { piece.key()[0] }

fn bits_where<T>(items: [T], is_member: fn(T) -> Bool) -> u64 {
  var bits: u64 = 0
  for index, item in items {
    if is_member(item) { bits |= bit(index) }
  }

  bits
}

fn bit(index: Int) -> u64 { u64(1) << index }
