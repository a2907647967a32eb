// A slow model, written from the spec's words. It tries every way to part a set of patches in two,
// and knows nothing of cuts, sides or convex pieces. A set of patches is a mask, with a bit for
// each.
//
// There are too many ways to part a large block, so for those it only tries the ways that a line of
// the grid, or a diagonal, suggests. A test shows that the two methods agree on small blocks.
import sim
import ./geometry { Segment }
import ./samples { Sample }

// A side or a diagonal of one square, which lies between two patches.
data Step { segment: Segment, first: Int, second: Int }

pub type Method = every_subset | every_line

pub type Model {
  method: Method,
  steps: List<Step>,
  halves: List<Int>,  // for each line, the patches that reach past it
  fewest: Map<Int, Int?> = Map(),
  several_sections: Set<Int> = Set(),
  dead_ends: Set<(Size, Int)> = Set(),
}

pub fn Model.new(sample: Sample, method: Method) -> Model {
  var steps = List<Step>()
  for first, outline in sample.outlines {
    for segment in outline {
      back = Segment { from: segment.to, to: segment.from }
      if sample.outlines.find_where(other => other.has(back)) is some(second)
          and segment.from < segment.to {
        steps.push(Step { segment, first: 1 << first, second: 1 << second })
      }
    }
  }

  Model { method, steps: steps.sorted_by(step => step.segment.from), halves: halves_of(sample) }
}

fn halves_of(sample: Sample) -> List<Int> {
  var halves = List<Int>()
  for (across, down) in [(1, 0), (0, 1), (1, 1), (1, -1)] {
    for level in -sample.height..sample.width + sample.height {
      var half = 0
      for id, outline in sample.outlines {
        if outline.any(step => across * step.from.x + down * step.from.y > level) {
          half += 1 << id
        }
      }

      halves.push(half)
    }
  }

  halves
}

// Returns the pieces' whole shared border, if that's a single straight seam.
pub fn Model.seam(self, one: Int, other: Int) -> Segment? {
  border = @steps
    .filter(
      step => ((step.first | step.second) & one) != 0 and ((step.first | step.second) & other) != 0
    )
    .map(step => step.segment)
  first = try border.first()
  for index in 1..border.size {
    if border[index].from != border[index - 1].to { return none }
    if direction(border[index]) != direction(first) { return none }
  }

  Segment { from: first.from, to: border[border.size - 1].to }
}

pub fn Model.is_one_section(edit self, piece: Int) -> Bool {
  if is_single(piece) { return true }
  if @several_sections.has(piece) { return false }

  for id in members(piece) {
    rest = piece - (1 << id)
    if @seam(1 << id, rest) is not none and @is_one_section(rest) { return true }
  }

  @several_sections.add(piece)
  false
}

// Working backward, of the patches that could go on last, the one that's drawn latest does. One
// only could if the others can be sewn before it, so this backtracks.
pub fn Model.order_from(edit self, first: Size, piece: Int) -> List<Size>? {
  if piece == 1 << first { return [first] }
  if @dead_ends.has((first, piece)) { return none }

  for id in reverse members(piece) {
    rest = piece - (1 << id)
    if id != first
        and @seam(1 << id, rest) is not none
        and @order_from(first, rest) is some(order) {
      return order + [id]
    }
  }

  @dead_ends.add((first, piece))
  none
}

// Returns none if there's no order at all.
pub fn Model.fewest_sections(edit self, piece: Int) -> Int? {
  if @fewest.get(piece) is some(known) { return known }
  if @is_one_section(piece) { return 1 }

  var counts = List<Int>()
  for part in @partings(piece) {
    if @fewest_sections(part) is some(one) and @fewest_sections(piece - part) is some(other) {
      counts.push(one + other)
    }
  }

  @fewest[piece] = counts.min()
  counts.min()
}

// The same, for the whole of a sample of any size.
pub fn fewest_sections_of(sample: Sample) -> Int? {
  var model = Model.new(sample, :every_line)
  model.fewest_sections((1 << sample.outlines.size) - 1)
}

// Returns the groups that are left when every seam that could have been last is unpicked.
pub fn Model.stuck_groups(self, piece: Int) -> List<List<Size>> {
  if is_single(piece) { return [] }
  part = @partings(piece).first() else return [members(piece)]
  (@stuck_groups(part) + @stuck_groups(piece - part)).sorted()
}

fn Model.partings(self, piece: Int) -> List<Int> {
  candidates = match @method {
    :every_subset => List.filled_by(piece, part => part).filter(part => (part & piece) == part)
    :every_line => @halves.map(half => half & piece)
  }

  var parts = candidates.map(part => min(part, piece - part)).sorted()
  parts.dedup()
  parts.filter(part => @seam(part, piece - part) is not none)
}

fn direction(step: Segment) -> (Int, Int) { (step.to.x - step.from.x, step.to.y - step.from.y) }

fn is_single(piece: Int) -> Bool { piece != 0 and (piece & (piece - 1)) == 0 }

fn members(piece: Int) -> List<Size> {
  var ids = List<Size>()
  for id in 0..60 {
    if (piece & (1 << id)) != 0 { ids.push(id) }
  }

  ids
}

test "trying every line finds the same partings as trying every subset" (seed: u64) {
  sample = Sample.new(seed, max_patches: 10)
  by_subsets = Model.new(sample, :every_subset)
  by_lines = Model.new(sample, :every_line)
  var pieces: List<Int> = [(1 << sample.outlines.size) - 1]
  while pieces.pop() is some(piece) {
    parts = by_subsets.partings(piece)
    expect by_lines.partings(piece) == parts
    if parts.size > 0 {
      part = parts[Sim.below(parts.size)]
      pieces.extend([part, piece - part])
    }
  }
}
