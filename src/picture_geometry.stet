// Geometry in a picture, in hundredths of an inch. x runs to the right, and y runs down.

pub const inch = 100.0

pub data Position { x: F64, y: F64 }

pub data Stroke { from: Position, to: Position }

// It's convex, and each side starts where the one before it ends.
pub data Outline { sides: List<Stroke> }

pub data Disc { center: Position, radius: F64 }

pub data Rectangle { left: F64, top: F64, right: F64, bottom: F64 }

// Converts from the ten-thousandths of an inch that paper and sheets are measured in.
pub fn hundredths(length: Int) -> F64 { F64(length) / 100.0 }

// Returns none for a length of billions of miles.
pub fn ten_thousandths(length: F64) -> Int? { (length * 100.0).round().to_int() }

pub fn Position.distance_to(self, other: Position) -> F64 {
  ((other.x - @x).powi(2) + (other.y - @y).powi(2)).sqrt()
}

pub fn Stroke.length(self) -> F64 { @from.distance_to(@to) }

pub fn Stroke.distance_to(self, place: Position) -> F64 {
  (across, down) = @step()
  along =
    ((place.x - @from.x) * across + (place.y - @from.y) * down) / (across * across + down * down)
  share = along.clamp(0.0, 1.0)
  place.distance_to(Position { x: @from.x + share * across, y: @from.y + share * down })
}

pub fn Stroke.crosses(self, other: Stroke) -> Bool {
  @separates_ends_of(other) and other.separates_ends_of(self)
}

// Both of the stroke's ends are taken to be outside the rectangle.
pub fn Stroke.runs_through(self, box: Rectangle) -> Bool {
  [(box.top, box.bottom), (box.bottom, box.top)].any(((start, end)) => @crosses(Stroke {
    from: Position { x: box.left, y: start },
    to: Position { x: box.right, y: end },
  }))
}

// That's within about six degrees.
pub fn Stroke.is_nearly_parallel_to(self, other: Stroke) -> Bool {
  @cross_product(other).abs() < 0.1 * @length() * other.length()
}

fn Stroke.separates_ends_of(self, other: Stroke) -> Bool {
  @cross_product(Stroke { from: @from, to: other.from })
      * @cross_product(Stroke { from: @from, to: other.to })
    < 0.0
}

fn Stroke.cross_product(self, other: Stroke) -> F64 {
  @step().0 * other.step().1 - @step().1 * other.step().0
}

fn Stroke.step(self) -> (F64, F64) { (@to.x - @from.x, @to.y - @from.y) }

// This is 0 if they overlap.
pub fn Outline.distance_to(self, box: Rectangle) -> F64 {
  if @surrounds(Position { x: box.left, y: box.top }) { return 0.0 }
  @sides.map(side => box.distance_to(side)).min() else panic("an outline has sides")
}

fn Outline.surrounds(self, place: Position) -> Bool {
  turns = @sides.map(side => side.cross_product(Stroke { from: side.from, to: place }))
  turns.all(turn => turn > 0.0) or turns.all(turn => turn < 0.0)
}

pub fn Rectangle.around(center: Position, width: F64, height: F64) -> Rectangle {
  Rectangle { left: center.x, top: center.y, right: center.x, bottom: center.y }.padded(
    width / 2.0,
    height / 2.0,
  )
}

pub fn Rectangle.center(self) -> Position {
  Position { x: (@left + @right) / 2.0, y: (@top + @bottom) / 2.0 }
}

pub fn Rectangle.width(self) -> F64 { @right - @left }

pub fn Rectangle.height(self) -> F64 { @bottom - @top }

// Returns the distance from a place inside the rectangle to its nearest side.
pub fn Rectangle.depth_of(self, place: Position) -> F64 {
  min(min(place.x - @left, @right - place.x), min(place.y - @top, @bottom - place.y))
}

// This is 0 if any of the stroke is inside the rectangle.
pub fn Rectangle.distance_to(self, stroke: Stroke) -> F64 {
  if stroke.runs_through(self) { return 0.0 }

  var nearest = min(@distance_to_place(stroke.from), @distance_to_place(stroke.to))
  for x in [@left, @right] {
    for y in [@top, @bottom] {
      nearest = min(nearest, stroke.distance_to(Position { x, y }))
    }
  }

  nearest
}

pub fn Rectangle.distance_to_place(self, place: Position) -> F64 {
  place.distance_to(Position { x: place.x.clamp(@left, @right), y: place.y.clamp(@top, @bottom) })
}

pub fn Rectangle.overlaps(self, other: Rectangle) -> Bool {
  @left < other.right and other.left < @right and @top < other.bottom and other.top < @bottom
}

pub fn Rectangle.padded(self, across: F64, down: F64) -> Rectangle {
  Rectangle {
    left: @left - across,
    top: @top - down,
    right: @right + across,
    bottom: @bottom + down,
  }
}

pub fn Rectangle.including(self, other: Rectangle) -> Rectangle {
  Rectangle {
    left: min(@left, other.left),
    top: min(@top, other.top),
    right: max(@right, other.right),
    bottom: max(@bottom, other.bottom),
  }
}
