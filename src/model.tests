// A slow model, written from the spec's words. It tries every way to part a set of patches in two,
// and knows nothing of cuts, sides or convex pieces. A set of patches is a mask, with a bit for
// each.
import ./geometry { Segment }
import ./samples { Sample }

// A side or a diagonal of one square, which lies between two patches.
data Step { segment: Segment, first: Int, second: Int }

pub type Model { steps: List<Step>, fewest: Map<Int, Int?> = Map() }

pub fn Model.new(sample: Sample) -> Model {
  var steps = List<Step>()
  for first, outline in sample.outlines {
    for segment in outline {
      back = Segment { from: segment.to, to: segment.from }
      if sample.outlines.find_where(other => other.has(back)) is some(second)
          and segment.from < segment.to {
        steps.push(Step { segment, first: 1 << first, second: 1 << second })
      }
    }
  }

  Model { steps: steps.sorted_by(step => step.segment.from) }
}

// Returns the pieces' whole shared border, if that's a single straight seam.
pub fn Model.seam(self, one: Int, other: Int) -> Segment? {
  border = @steps
    .filter(
      step => ((step.first | step.second) & one) != 0 and ((step.first | step.second) & other) != 0
    )
    .map(step => step.segment)
  first = try border.first()
  for index in 1..border.size {
    if border[index].from != border[index - 1].to { return none }
    if direction(border[index]) != direction(first) { return none }
  }

  Segment { from: first.from, to: border[border.size - 1].to }
}

pub fn Model.is_one_section(self, piece: Int) -> Bool {
  is_single(piece)
    or members(piece).any(
      id => @seam(1 << id, piece - (1 << id)) is not none and @is_one_section(piece - (1 << id))
    )
}

// Returns none if there's no order at all.
pub fn Model.fewest_sections(edit self, piece: Int) -> Int? {
  if @fewest.get(piece) is some(known) { return known }
  if @is_one_section(piece) { return 1 }

  var counts = List<Int>()
  for part in @partings(piece) {
    if @fewest_sections(part) is some(one) and @fewest_sections(piece - part) is some(other) {
      counts.push(one + other)
    }
  }

  @fewest[piece] = counts.min()
  counts.min()
}

// Returns the groups that are left when every seam that could have been last is unpicked.
pub fn Model.stuck_groups(self, piece: Int) -> List<List<Size>> {
  if is_single(piece) { return [] }
  part = @partings(piece).first() else return [members(piece)]
  (@stuck_groups(part) + @stuck_groups(piece - part)).sorted()
}

fn Model.partings(self, piece: Int) -> List<Int> {
  var parts = List<Int>()
  for part in 1..piece {
    if (part & piece) == part and part < piece - part and @seam(part, piece - part) is not none {
      parts.push(part)
    }
  }

  parts
}

fn direction(step: Segment) -> (Int, Int) { (step.to.x - step.from.x, step.to.y - step.from.y) }

fn is_single(piece: Int) -> Bool { members(piece).size == 1 }

fn members(piece: Int) -> List<Size> {
  var ids = List<Size>()
  for id in 0..16 {
    if (piece & (1 << id)) != 0 { ids.push(id) }
  }

  ids
}
