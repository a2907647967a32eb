// Places the labels in a picture. Those that can't be read inside their patches stand in slots
// along the outside of a frame round the section. Their pointers stay inside the frame, so none can
// run through a moved label.
import ./paper { Disc, Position, Rectangle }

// Sizes are hundredths of an inch, and are printed with two decimals. Six points is 8.333, so the
// smallest size that's legible is one that's printed as 8.34.
const min_size = 8.335
const moved_size = 10.0
const max_size = 16.0

// The space between a moved label and the next, and between the patches and the frame.
const gap = 2.0

// A moved label has a pointer, which ends at the center of the dot.
pub data PlacedLabel { text: Text, middle: Position, size: F64, pointer: Pointer? = none }

pub data Pointer { start: Position, dot: Disc }

// The room is a disc that fits in the patch.
pub data Target { text: Text, room: Disc }

// Each side has the direction that leads out of the frame.
table Side | across: F64 | down: F64 {
  top      | 0.0         | -1.0
  bottom   | 0.0         | 1.0
  left     | -1.0        | 0.0
  right    | 1.0         | 0.0
}

// Slots are numbered from the top or the left. They're never listed, since a very large section has
// billions of them.
data Slot { side: Side, number: Int }

type Frame { edges: Rectangle, slot_width: F64, taken: Set<Slot> = Set() }

// Shrinks the label to fit its patch, however small that makes it.
pub fn Target.label_inside(self) -> PlacedLabel {
  size = min(@room.radius * 2.5 / F64(@text.size), max_size)
  PlacedLabel { text: @text, middle: @room.center, size }
}

// Returns a label for each of a section's patches, which are all within `bounds`.
pub fn legible(targets: [Target], bounds: Rectangle) -> List<PlacedLabel> {
  var labels = targets.map(target => target.label_inside())
  thin = List.filled_by(labels.size, index => index).filter(index => labels[index].size < min_size)
  widest = thin.map(index => text_width(labels[index].text, moved_size)).max() else return labels

  var frame = Frame.new(bounds, widest + gap, thin.size)
  for index in thin {
    dot = targets[index].dot()
    slot = frame.free_slots_near(dot.center, 1)[0]
    frame.taken.add(slot)
    labels[index] = frame.label_in(slot, targets[index])
  }

  labels
}

pub fn PlacedLabel.bounds(self) -> Rectangle {
  Rectangle.around(@middle, text_width(@text, @size), @size)
}

// This allows for a W in a wide font, since the browser chooses the font.
fn text_width(text: Str, size: F64) -> F64 {
  size * text.bytes.sum(byte => if byte.is_digit() { 0.65 } else { 1.0 })
}

// The smallest dot is as wide as a sewing line, so it never reaches past its patch's outline.
fn Target.dot(self) -> Disc {
  Disc { ..@room, radius: (@room.radius / 2.0).clamp(0.5, 1.5) }
}

// A crowded frame grows toward the shape of a sheet of paper, until half its slots are spare.
fn Frame.new(bounds: Rectangle, slot_width: F64, label_count: Int) -> Frame {
  var frame = Frame { edges: bounds.padded(gap, gap), slot_width }
  while Side.all.sum(side => frame.slot_count(side)) < 2 * label_count {
    is_narrow = frame.edges.width() < 0.7 * frame.edges.height()
    frame.edges = if is_narrow {
      frame.edges.padded(gap, 0.0)
    } else {
      frame.edges.padded(0.0, gap)
    }
  }

  frame
}

fn Side.is_level(self) -> Bool { self is :top | :bottom }

// Returns how many whole slots of a side come before this place.
fn Frame.slots_before(self, side: Side, place: Position) -> Int {
  slots = if side.is_level() {
    (place.x - @edges.left) / @slot_width
  } else {
    (place.y - @edges.top) / (moved_size + gap)
  }

  slots.to_int() else panic("a section that's so large has no thin patch")
}

fn Frame.slot_count(self, side: Side) -> Int {
  @slots_before(side, Position { x: @edges.right, y: @edges.bottom })
}

// Returns where a slot's pointer starts, which is on the frame.
fn Frame.start_of(self, slot: Slot) -> Position {
  x = @edges.left + (F64(slot.number) + 0.5) * @slot_width
  y = @edges.top + (F64(slot.number) + 0.5) * (moved_size + gap)
  match slot.side {
    :top => Position { x, y: @edges.top }
    :bottom => Position { x, y: @edges.bottom }
    :left => Position { x: @edges.left, y }
    :right => Position { x: @edges.right, y }
  }
}

// Looks both ways along each side, for at most `reach` slots each way. The nearest comes first.
fn Frame.free_slots_near(self, place: Position, reach: Int) -> List<Slot> {
  var slots = List<Slot>()
  for side in Side.all {
    count = @slot_count(side)
    opposite = @slots_before(side, place)
    for (first, step) in [(opposite, 1), (opposite - 1, -1)] {
      enough = slots.size + reach
      var slot = Slot { side, number: first }
      while 0 <= slot.number < count and slots.size < enough {
        if not @taken.has(slot) { slots.push(slot) }
        slot.number += step
      }
    }
  }

  slots.sorted_by(slot => @start_of(slot).distance_to(place))
}

fn Frame.label_in(self, slot: Slot, target: Target) -> PlacedLabel {
  start = @start_of(slot)
  middle = Position {
    x: start.x + slot.side.across * text_width(target.text, moved_size) / 2.0,
    y: start.y + slot.side.down * moved_size / 2.0,
  }

  PlacedLabel {
    text: target.text,
    middle,
    size: moved_size,
    pointer: Pointer { start, dot: target.dot() },
  }
}
