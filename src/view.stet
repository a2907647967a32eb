// Takes a pattern's patches from squares of graph paper to their places in a picture.
import ./geometry { Point, Segment }
import ./labels { Target }
import ./pattern { PatternPatch }
import ./picture_geometry { Disc, Outline, Position, Rectangle, Stroke }
import ./polygon { sides_of }

pub const margin = 28.0

// `origin` goes at the top left margin, and a negative `across` flips the picture.
pub data View { origin: Point, across: F64, down: F64 }

// Returns the edges of a picture whose patches take up this width and height.
pub fn with_margins(width: F64, height: F64) -> Rectangle {
  Rectangle { left: 0.0, top: 0.0, right: width + 2.0 * margin, bottom: height + 2.0 * margin }
}

pub fn View.outline(self, patch: PatternPatch) -> Outline {
  sides = sides_of(patch.corners)
  Outline { sides: sides.map(side => Stroke { from: @place(side.from), to: @place(side.to) }) }
}

// The room for a label reaches from the mean of the corners to the nearest side. That's inside the
// patch, because every patch that can be sewn is convex.
pub fn View.target(self, patch: PatternPatch) -> Target {
  count = F64(patch.corners.size)
  center = Position {
    x: patch.corners.sum(corner => @place(corner).x) / count,
    y: patch.corners.sum(corner => @place(corner).y) / count,
  }

  var radius = F64.infinity()
  for side in sides_of(patch.corners) { radius = min(radius, @distance_to_line(center, side)) }

  Target { text: patch.label, room: Disc { center, radius }, sides: @outline(patch).sides }
}

fn View.place(self, point: Point) -> Position {
  Position {
    x: margin + F64(point.x - @origin.x) * @across,
    y: margin + F64(point.y - @origin.y) * @down,
  }
}

// This takes the side's direction from the drawing's whole numbers, which are exact.
// `Stroke.distance_to` takes it from the scaled ends, and so rounds differently. With that, a label
// whose size is just between two printed values could change on the page.
fn View.distance_to_line(self, position: Position, side: Segment) -> F64 {
  from = @place(side.from)
  across = F64(side.to.x - side.from.x) * @across.sign()
  down = F64(side.to.y - side.from.y)
  (across * (position.y - from.y) - down * (position.x - from.x)).abs() / across.hypot(down)
}
