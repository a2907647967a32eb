// Exact geometry on graph paper. x counts squares from the left, and y counts them from the top.
part proofs/geometry

// The limit keeps every product of two coordinates far inside an Int.
pub const max_coordinate = 1_000_000

pub type Coordinate = Int where 0 <= it <= max_coordinate

// Points are ordered by x and then y, which also puts the points of any one line in order.
pub data Point { x: Coordinate, y: Coordinate }

pub Point is Ordered

pub Point is Shown {
  fn text(self) -> Text { "{@x},{@y}" }
}

pub data Segment { from: Point, to: Point }

pub Segment is Shown {
  fn text(self) -> Text { "{@from} to {@to}" }
}

// An endless line. Segments have equal Lines exactly when they lie along the same one.
pub data Line { step_x: Int, step_y: Int, offset: Int }

// This is positive if the point is to the right of someone who walks along the segment, negative if
// it's to their left, and zero if it's in line.
pub fn Segment.side_of(self, point: Point) -> Int {
  (@to.x - @from.x) * (point.y - @from.y) - (@to.y - @from.y) * (point.x - @from.x)
}

pub fn Segment.reversed(self) -> Segment { Segment { from: @to, to: @from } }

pub fn Segment.is_ascending(self) -> Bool { @from < @to }

pub fn Segment.ascending(self) -> Segment {
  if @is_ascending() { self } else { @reversed() }
}

// Along any one line this is in proportion to the true length, and it's a whole number.
pub fn Segment.grid_length(self) -> Int { (@to.x - @from.x).abs() + (@to.y - @from.y).abs() }

pub fn Segment.line(self) -> Line {
  require @from != @to
  claim result.has(@from) and result.has(@to)

  Segment { from, to } = @ascending()
  steps = (to.x - from.x).gcd(to.y - from.y)
  step_x = (to.x - from.x) / steps
  step_y = (to.y - from.y) / steps
  Line { step_x, step_y, offset: step_x * from.y - step_y * from.x }
}

// The ends count as part of the segment.
pub fn Segment.has(self, point: Point) -> Bool {
  @side_of(point) == 0
    and min(@from.x, @to.x) <= point.x <= max(@from.x, @to.x)
    and min(@from.y, @to.y) <= point.y <= max(@from.y, @to.y)
}

pub fn Segment.covers(self, other: Segment) -> Bool { @has(other.from) and @has(other.to) }

// Returns true if the segments have any point in common.
pub fn Segment.touches(self, other: Segment) -> Bool {
  (@separates(other.from, other.to) and other.separates(@from, @to))
    or @has(other.from)
    or @has(other.to)
    or other.has(@from)
    or other.has(@to)
}

// Returns how many times larger the drawing has to be, for this segment's line to cross the edge at
// a point of the grid. That's 1 if it doesn't cross the edge.
pub fn Segment.factor_to_cross(self, edge: Segment) -> Int {
  if not @separates(edge.from, edge.to) { return 1 }

  // The edge passes `steps` points of the grid, and is crossed after `before / whole` of them.
  steps = (edge.to.x - edge.from.x).gcd(edge.to.y - edge.from.y)
  before = @side_of(edge.from).abs()
  whole = before + @side_of(edge.to).abs()
  whole / whole.gcd(before * steps)
}

fn Segment.separates(self, first: Point, second: Point) -> Bool {
  @side_of(first).sign() * @side_of(second).sign() < 0
}

// For claims: any place on the paper, even between its lines. It's at x / parts, y / parts.
pub spec data Spot { x: Int, y: Int, parts: Int } where parts > 0

pub spec fn Spot.at(point: Point) -> Spot { Spot { x: point.x, y: point.y, parts: 1 } }

// This has the same sign as `side_of`.
pub spec fn Spot.side(self, segment: Segment) -> Int {
  Segment { from, to } = segment
  (to.x - from.x) * (@y - from.y * @parts) - (to.y - from.y) * (@x - from.x * @parts)
}

pub spec fn Spot.is_on(self, segment: Segment) -> Bool {
  Segment { from, to } = segment
  @side(segment) == 0
    and is_between(from.x * @parts, @x, to.x * @parts)
    and is_between(from.y * @parts, @y, to.y * @parts)
}

spec fn is_between(first: Int, middle: Int, last: Int) -> Bool {
  first <= middle <= last or last <= middle <= first
}

// Look east from the spot. An edge that's met going down counts 1, and one going up counts -1. So a
// clockwise outline adds up to 1 if the spot is inside it, and to 0 if it's outside. A spot on an
// edge counts as being just east of it, or just below a level one.
pub spec fn Spot.crossing(self, edge: Segment) -> Int {
  if @is_above(edge.from) == @is_above(edge.to) { return 0 }
  if @is_above(edge.to) {
    if @side(edge) > 0 { 1 } else { 0 }
  } else {
    if @side(edge) < 0 { -1 } else { 0 }
  }
}

pub spec fn Spot.is_above(self, point: Point) -> Bool { @y < point.y * @parts }

pub spec fn Line.has(self, point: Point) -> Bool {
  (@step_x != 0 or @step_y != 0) and @step_x * point.y - @step_y * point.x == @offset
}
