// Geometry in a picture, in hundredths of an inch. x runs to the right, and y runs down.

pub data Position { x: F64, y: F64 }

pub data Disc { center: Position, radius: F64 }

pub data Rectangle { left: F64, top: F64, right: F64, bottom: F64 }

pub fn Position.distance_to(self, other: Position) -> F64 { (other.x - @x).hypot(other.y - @y) }

pub fn Rectangle.around(center: Position, width: F64, height: F64) -> Rectangle {
  Rectangle { left: center.x, top: center.y, right: center.x, bottom: center.y }.padded(
    width / 2.0,
    height / 2.0,
  )
}

pub fn Rectangle.width(self) -> F64 { @right - @left }

pub fn Rectangle.height(self) -> F64 { @bottom - @top }

pub fn Rectangle.padded(self, across: F64, down: F64) -> Rectangle {
  Rectangle {
    left: @left - across,
    top: @top - down,
    right: @right + across,
    bottom: @bottom + down,
  }
}

pub fn Rectangle.including(self, other: Rectangle) -> Rectangle {
  Rectangle {
    left: min(@left, other.left),
    top: min(@top, other.top),
    right: max(@right, other.right),
    bottom: max(@bottom, other.bottom),
  }
}
