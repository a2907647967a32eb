// Places the labels in a picture. Those that can't be read inside their patches stand in slots
// along the outside of a frame round the section. Their pointers stay inside the frame, so none can
// run through a moved label.
import ./picture_geometry { Disc, Position, Rectangle, Stroke }

// Sizes are hundredths of an inch, and are printed with two decimals. Six points is 8.333, so the
// smallest size that's legible is one that's printed as 8.34.
const min_size = 8.335
const moved_size = 10.0
const max_size = 16.0

const gap = 2.0       // between one moved label and the next
const standoff = 5.0  // between the patches and the frame, so that every pointer has a few dots

const pointer_width = 1.0

// A pointer tries to keep this far from what it passes.
const clearance = 1.0

// Judging a pointer means looking at every patch. To keep a round to some multiple of this many
// looks, a crowded section tries fewer slots for each label, and has fewer rounds of tidying.
const looks_per_round = 250_000
const max_rounds = 8

// A moved label has a pointer, which ends at the center of the dot.
pub data PlacedLabel { text: Text, middle: Position, size: F64, pointer: Pointer? = none }

pub data Pointer { start: Position, dot: Disc }

// The room is a disc that fits in the patch.
pub data Target { text: Text, room: Disc, sides: List<Stroke> }

// Each side has the direction that leads out of the frame.
table FrameSide | across: F64 | down: F64 {
  top           | 0.0         | -1.0
  bottom        | 0.0         | 1.0
  left          | -1.0        | 0.0
  right         | 1.0         | 0.0
}

// Slots are numbered from the top or the left. They're never listed, since a very large section has
// billions of them.
data Slot { side: FrameSide, number: Int }

type Frame { edges: Rectangle, slot_width: F64, taken: Set<Slot> = Set() }

// The slots are keyed by their targets' indexes.
type Layout { targets: [Target], frame: Frame, slots: Map<Int, Slot> = Map() }

// What makes a pointer hard to follow, worst first: the labels and dots that it touches, the
// pointers that it crosses, and the sewing lines that it runs along.
data Clashes { marks: Int, pointers: Int, sides: Int }

Clashes is Ordered

const no_clashes = Clashes { marks: 0, pointers: 0, sides: 0 }

// Shrinks the label to fit its patch, however small that makes it.
pub fn Target.label_inside(self) -> PlacedLabel {
  PlacedLabel { text: @text, middle: @room.center, size: @size_inside() }
}

// Returns a label for each of a section's patches, which are all within `bounds`.
pub fn legible(targets: [Target], bounds: Rectangle) -> List<PlacedLabel> {
  var labels = targets.map(target => target.label_inside())

  // The outer patches go first, so that the pointers of the inner ones don't fence them in.
  thin = List
    .filled_by(targets.size, index => index)
    .filter(index => targets[index].is_thin())
    .sorted_by(index => bounds.depth_of(targets[index].room.center))
  widest = thin.map(index => text_width(labels[index].text, moved_size)).max() else return labels

  var layout = Layout { targets, frame: Frame.new(bounds, widest + gap, thin.size) }
  reach = looks_per_round / (thin.size * targets.size)
  for index in thin { layout.choose_slot(index, reach) }

  for _ in 0..min(max_rounds * reach / thin.size, max_rounds) { layout.tidy(thin, reach) }
  for index, slot in layout.slots { labels[index] = layout.frame.label_in(slot, targets[index]) }
  labels
}

// Gives the label the nearest of the free slots whose pointers would have the fewest clashes. With
// a reach of 0, none is judged, and it gets the nearest of all.
fn Layout.choose_slot(edit self, index: Int, reach: Int) {
  if @slots.swap_remove(index) is some(held) { _ = @frame.taken.swap_remove(held) }

  var tried = List<(Slot, Clashes)>()
  for slot in @frame.free_slots_near(@targets[index].room.center, max(reach, 1)) {
    clashes = if reach == 0 { no_clashes } else { @clashes(slot, index) }
    tried.push((slot, clashes))
    if clashes == no_clashes { break }
  }

  (best, _) = tried.min_by(((_, clashes)) => clashes) else panic("the frame has spare slots")
  @slots[index] = best
  @frame.taken.add(best)
}

// Each label whose pointer clashes tries trading slots with the others, and then chooses again.
fn Layout.tidy(edit self, moved: [Int], reach: Int) {
  for index in moved {
    if @clashes(@slot_of(index), index) == no_clashes { continue }
    for other in moved { @trade_if_clearer(index, other) }
    @choose_slot(index, reach)
  }
}

// Two pointers that cross always get shorter by a trade, and no longer cross.
fn Layout.trade_if_clearer(edit self, first: Int, second: Int) {
  one = @slot_of(first)
  other = @slot_of(second)
  if @cost([(other, first), (one, second)]) < @cost([(one, first), (other, second)]) {
    @slots[first] = other
    @slots[second] = one
  }
}

fn Layout.cost(self, pointers: [(Slot, Int)]) -> (Int, F64) {
  (
    pointers.sum(((slot, index)) => @marks_touched(@line(slot, index))),
    pointers.sum(((slot, index)) => @line(slot, index).length()),
  )
}

fn Layout.slot_of(self, index: Int) -> Slot { @slots.get(index) else panic("it was given a slot") }

fn Layout.line(self, slot: Slot, index: Int) -> Stroke {
  Stroke { from: @frame.start_of(slot), to: @targets[index].room.center }
}

fn Layout.clashes(self, slot: Slot, index: Int) -> Clashes {
  line = @line(slot, index)
  Clashes {
    marks: @marks_touched(line),
    pointers: @slots.count((other, held) => line.crosses(@line(held, other))),
    sides: @targets.sum(target => target.sides.count(side => runs_along(line, side))),
  }
}

// The dot at the pointer's own end doesn't count.
fn Layout.marks_touched(self, line: Stroke) -> Int {
  @targets.count(target => target.is_touched_by(line)) - 1
}

// A pointer that lies on a sewing line can't be seen.
fn runs_along(line: Stroke, side: Stroke) -> Bool {
  line.is_nearly_parallel_to(side)
    and (line.crosses(side)
      or min(line.distance_to(side.from), line.distance_to(side.to)) < clearance
      or side.distance_to(line.to) < clearance)
}

// A thin patch has no room for a label that's legible.
pub fn Target.is_thin(self) -> Bool { @size_inside() < min_size }

fn Target.size_inside(self) -> F64 { min(@room.radius * 2.5 / F64(@text.size), max_size) }

// This is about what's printed in the patch, which is its dot or its label.
fn Target.is_touched_by(self, line: Stroke) -> Bool {
  if @is_thin() {
    line.distance_to(@room.center) < @dot().radius + clearance
  } else {
    size = @size_inside()
    line.runs_through(Rectangle.around(@room.center, text_width(@text, size), size))
  }
}

pub fn PlacedLabel.bounds(self) -> Rectangle {
  Rectangle.around(@middle, text_width(@text, @size), @size)
}

// Its pointer and its dot count too.
pub fn PlacedLabel.shows_in(self, area: Rectangle) -> Bool {
  if @bounds().overlaps(area) { return true }

  pointer = @pointer else return false
  area.distance_to(pointer.stroke()) < pointer_width / 2.0
    or area.distance_to_place(pointer.dot.center) < pointer.dot.radius
}

pub fn Pointer.stroke(self) -> Stroke { Stroke { from: @start, to: @dot.center } }

// This allows for a W in a wide font, since the browser chooses the font.
fn text_width(text: Str, size: F64) -> F64 {
  size * text.bytes.sum(byte => if byte.is_digit() { 0.65 } else { 1.0 })
}

// The smallest dot is as wide as a sewing line, so it never reaches past its patch's outline.
fn Target.dot(self) -> Disc {
  Disc { ..@room, radius: (@room.radius / 2.0).clamp(0.5, 1.5) }
}

// A crowded frame grows toward the shape of a sheet of paper, until half its slots are spare.
fn Frame.new(bounds: Rectangle, slot_width: F64, label_count: Int) -> Frame {
  var frame = Frame { edges: bounds.padded(standoff, standoff), slot_width }
  while FrameSide.all.sum(side => frame.slot_count(side)) < 2 * label_count {
    is_narrow = frame.edges.width() < 0.7 * frame.edges.height()
    frame.edges = if is_narrow {
      frame.edges.padded(gap, 0.0)
    } else {
      frame.edges.padded(0.0, gap)
    }
  }

  frame
}

fn FrameSide.is_level(self) -> Bool { self is :top | :bottom }

// Returns how many whole slots of a side come before this place.
fn Frame.slots_before(self, side: FrameSide, place: Position) -> Int {
  slots = if side.is_level() {
    (place.x - @edges.left) / @slot_width
  } else {
    (place.y - @edges.top) / (moved_size + gap)
  }

  slots.to_int() else panic("a section that's so large has no thin patch")
}

fn Frame.slot_count(self, side: FrameSide) -> Int {
  @slots_before(side, Position { x: @edges.right, y: @edges.bottom })
}

// Returns where a slot's pointer starts, which is on the frame.
fn Frame.start_of(self, slot: Slot) -> Position {
  x = @edges.left + (F64(slot.number) + 0.5) * @slot_width
  y = @edges.top + (F64(slot.number) + 0.5) * (moved_size + gap)
  match slot.side {
    :top => Position { x, y: @edges.top }
    :bottom => Position { x, y: @edges.bottom }
    :left => Position { x: @edges.left, y }
    :right => Position { x: @edges.right, y }
  }
}

// Looks both ways along each side, for at most `reach` slots each way. The nearest comes first.
fn Frame.free_slots_near(self, place: Position, reach: Int) -> List<Slot> {
  var slots = List<Slot>()
  for side in FrameSide.all {
    count = @slot_count(side)
    opposite = @slots_before(side, place)
    for (first, step) in [(opposite, 1), (opposite - 1, -1)] {
      enough = slots.size + reach
      var slot = Slot { side, number: first }
      while 0 <= slot.number < count and slots.size < enough {
        if not @taken.has(slot) { slots.push(slot) }
        slot.number += step
      }
    }
  }

  slots.sorted_by(slot => @start_of(slot).distance_to(place))
}

fn Frame.label_in(self, slot: Slot, target: Target) -> PlacedLabel {
  start = @start_of(slot)
  middle = Position {
    x: start.x + slot.side.across * text_width(target.text, moved_size) / 2.0,
    y: start.y + slot.side.down * moved_size / 2.0,
  }

  PlacedLabel {
    text: target.text,
    middle,
    size: moved_size,
    pointer: Pointer { start, dot: target.dot() },
  }
}
