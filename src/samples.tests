// Makes random blocks for tests.
import random
import ./block { Block, Length, Patch }
import ./fixtures { points, segment }
import ./geometry { Point, Segment }
import ./polygon { Polygon, sides_of }

// Each outline is a clockwise loop of steps, which are sides or diagonals of single squares.
pub data Sample { width: Int, height: Int, outlines: List<List<Segment>> }

// Merges the half squares of a small grid.
pub fn Sample.new(seed: u64, max_patches: Int) -> Sample {
  var rng = random.new(seed)
  width = 2 + rng.below(3)
  height = 2 + rng.below(2)
  outlines = fill_grid(edit rng, width, height)
  wanted = max_patches - rng.below(6)
  Sample { width, height, outlines: merge_down(edit rng, outlines, wanted, convex_attempts: 400) }
}

// The same, with 11 to 60 patches.
pub fn Sample.large(seed: u64) -> Sample {
  var rng = random.new(seed)
  width = 4 + rng.below(5)
  height = 4 + rng.below(4)
  outlines = fill_grid(edit rng, width, height)
  wanted = rng.between(max(11, outlines.size / 2), min(60, outlines.size))
  convex_attempts = rng.below(4000)
  Sample { width, height, outlines: merge_down(edit rng, outlines, wanted, convex_attempts) }
}

// Four arms chase each other round one square, and each arm is this many strips wide.
pub fn Sample.striped_pinwheel(strips: Int) -> Sample {
  size = 2 * strips + 1
  var outlines: List<List<Segment>> = [row_of_squares(strips, strips, 1)]
  for y in 0..strips {
    var strip = row_of_squares(0, y, strips + 1)
    for _ in 0..4 {
      outlines.push(strip)
      strip =
        strip.map(step => segment(size - step.from.y, step.from.x, size - step.to.y, step.to.x))
    }
  }

  Sample { width: size, height: size, outlines }
}

fn row_of_squares(x: Int, y: Int, length: Int) -> List<Segment> {
  top = List.filled_by(length, at => segment(x + at, y, x + at + 1, y))
  bottom = List.filled_by(length, at => segment(x + at + 1, y + 1, x + at, y + 1)).reversed()
  top + [segment(x + length, y, x + length, y + 1)] + bottom + [segment(x, y + 1, x, y)]
}

fn fill_grid(edit rng: random.Rng, width: Int, height: Int) -> List<List<Segment>> {
  var outlines = List<List<Segment>>()
  for x in 0..width {
    for y in 0..height { outlines.append(fill_square(edit rng, x, y)) }
  }

  outlines
}

// Most merges leave an inside corner, which rules out every order, so those are put off.
fn merge_down(
  edit rng: random.Rng,
  take outlines: List<List<Segment>>,
  wanted: Int,
  convex_attempts: Int,
) -> List<List<Segment>> {
  var attempts = 0
  while outlines.size > wanted {
    attempts += 1
    first = rng.below(outlines.size)
    second = rng.below(outlines.size)
    if first == second { continue }

    merged = merge(outlines[first], outlines[second]) else continue
    if attempts < convex_attempts and not is_convex(merged) { continue }
    outlines[first] = merged
    _ = outlines.remove(second)
  }

  rng.shuffle(edit outlines)
  outlines
}

pub fn Sample.block(self) -> Block {
  patches = List.filled_by(@outlines.size, id => Patch {
    name: "p{id}",
    outline: Polygon.new(@outlines[id].map(step => step.from)),
  })

  Block.new(@width, @height, patches)
}

// Cuts a rectangle again and again, at any slope. Such a block always has an order.
pub fn slashed_block(width: Length, height: Length, seed: u64) -> Block {
  var rng = random.new(seed)
  var outlines: List<Polygon> = [Polygon.new(points("0,0 {width},0 {width},{height} 0,{height}"))]
  for _ in 0..rng.below(40) { slash_one(edit rng, edit outlines) }
  block_of(width, height, outlines)
}

// Rounds off a square by cutting off all its corners, up to three times over, and slashes the
// patches. The corners can come off in a great many orders, which makes it hard to search.
pub fn medallion(rounds: Int, patch_count: Int, seed: u64) -> Block {
  size = 2592
  var ring = points("0,0 {size},0 {size},{size} 0,{size}"), corners = List<Polygon>()
  for _ in 0..rounds {
    thirds = sides_of(ring).flat_map(side => [third_along(side), third_along(side.reversed())])
    for index, corner in ring {
      before = thirds[(2 * index - 1).floor_mod(thirds.size)]
      corners.push(Polygon.new([before, corner, thirds[2 * index]]))
    }

    ring = thirds
  }

  var rng = random.new(seed), center: List<Polygon> = [Polygon.new(ring)]
  while corners.size + center.size < patch_count {
    if rng.below(4) == 0 {
      slash_one(edit rng, edit corners)
    } else {
      slash_one(edit rng, edit center)
    }
  }

  block_of(size, size, corners + center)
}

// Shaves patches off a square one by one, so that their seams end against one another, and slashes
// what's left.
pub fn shaved_block(seed: u64) -> Block {
  size = 720_720
  var rng = random.new(seed), shavings = List<Polygon>()
  var center: List<Polygon> = [Polygon.new(points("0,0 {size},0 {size},{size} 0,{size}"))]
  for _ in 0..30 {
    slash_one(edit rng, edit center)
    center.sort_by(outline => outline.corners.size)
    if center.size == 2 { shavings.push(center.remove(0)) }
  }

  for _ in 0..30 { slash_one(edit rng, edit center) }
  block_of(size, size, shavings + center)
}

fn third_along(side: Segment) -> Point {
  Point { x: (2 * side.from.x + side.to.x) / 3, y: (2 * side.from.y + side.to.y) / 3 }
}

fn slash_one(edit rng: random.Rng, edit outlines: List<Polygon>) {
  chosen = rng.below(outlines.size)
  ring = outlines[chosen].sides().flat_map(side => [side.from, point_along(edit rng, side)])
  start = rng.below(ring.size)
  end = rng.between(start, ring.size - 1)

  // A cut that runs along a side leaves nothing beyond it.
  first = Polygon.new(ring[start..=end]) catch _ { return }
  second = Polygon.new(ring[end..] + ring[..=start]) catch _ { return }
  outlines[chosen] = first
  outlines.push(second)
}

fn block_of(width: Length, height: Length, outlines: [Polygon]) -> Block {
  Block.new(width, height, List.filled_by(outlines.size, id => Patch {
    name: "p{id}",
    outline: outlines[id],
  }))
}

// Sews strips round a block, on any side, and halves some of them corner to corner. None of that
// needs a new paper. The patches are shuffled, and those of the center keep their names.
pub fn with_strips(center: Block, strip_count: Int, seed: u64) -> Block {
  var rng = random.new(seed)
  var shapes = center.patches.map(
    patch => (patch.name, patch.outline.corners.map(at => (Int(at.x), Int(at.y))))
  )
  var left = 0, top = 0, right = Int(center.width), bottom = Int(center.height)
  for index in 0..strip_count {
    depth = 1 + rng.below(200)
    (x, y, end_x, end_y) = match rng.below(4) {
      0 => (left - depth, top, left, bottom)
      1 => (right, top, right + depth, bottom)
      2 => (left, top - depth, right, top)
      else => (left, bottom, right, bottom + depth)
    }

    left = min(left, x)
    top = min(top, y)
    right = max(right, end_x)
    bottom = max(bottom, end_y)

    ring: List<(Int, Int)> = [(x, y), (end_x, y), (end_x, end_y), (x, end_y)]
    if rng.below(2) == 0 {
      shapes.push(("strip {index}", ring))
    } else {
      corner = rng.below(2)
      shapes.push(("strip {index}", ring[corner..corner + 3]))
      shapes.push(("half {index}", ring[corner + 2..] + ring[..=corner]))
    }
  }

  rng.shuffle(edit shapes)
  Block.new(right - left, bottom - top, shapes.map(((name, ring)) => Patch {
    name,
    outline: Polygon.new(ring.map(((x, y)) => Point { x: x - left, y: y - top })),
  }))
}

fn point_along(edit rng: random.Rng, side: Segment) -> Point {
  Segment { from, to } = side
  steps = (to.x - from.x).gcd(to.y - from.y)
  taken = rng.below(steps)
  Point { x: from.x + (to.x - from.x) / steps * taken, y: from.y + (to.y - from.y) / steps * taken }
}

fn fill_square(edit rng: random.Rng, x: Int, y: Int) -> List<List<Segment>> {
  top = segment(x, y, x + 1, y)
  right = segment(x + 1, y, x + 1, y + 1)
  bottom = segment(x + 1, y + 1, x, y + 1)
  left = segment(x, y + 1, x, y)
  falling = segment(x, y, x + 1, y + 1)
  rising = segment(x, y + 1, x + 1, y)
  match rng.below(4) {
    0 => [[top, right, falling.reversed()], [falling, bottom, left]]
    1 => [[top, rising.reversed(), left], [rising, right, bottom]]
    else => [[top, right, bottom, left]]
  }
}

// Returns none unless the two make one patch, with no hole and no pinch.
pub fn merge(first: [Segment], second: [Segment]) -> List<Segment>? {
  steps = first.filter(step => not second.has(step.reversed()))
    + second.filter(step => not first.has(step.reversed()))
  if steps.size == first.size + second.size { return none }
  if Set.of(steps.map(step => step.from)).size < steps.size { return none }

  var outline: List<Segment> = [steps[0]], end: Point = steps[0].to
  while end != steps[0].from {
    next = try steps.first_where(step => step.from == end)
    outline.push(next)
    end = next.to
  }

  if outline.size == steps.size { outline } else { none }
}

pub fn is_convex(outline: [Segment]) -> Bool {
  outline.all(step => outline.all(other => step.side_of(other.from) >= 0))
}
