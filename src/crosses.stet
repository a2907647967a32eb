// Places the crosses that line up a section's sheets. Each end of an overlap is at a corner of its
// two sheets, so one cross there serves all the sheets that meet at that corner. Lengths are
// ten-thousandths of an inch, as in a Tiling.
import ./tiling { Span, Tiling, Window, overlap }

pub const arm_length = 500

// A cross keeps a square to itself, which reaches this far from its center.
const reach = arm_length + 100

// At the picture's edge, this puts a cross in the seam allowance.
const inset = 1_400

// This is enough to step off one line, and too little to reach the other end of an overlap.
const sidestep = 1_000

// The moves that a cross can make from its best place, up to half an inch each way, shortest first.
const moves: List<(Int, Int)> = List
  .filled_by(51 * 51, index => ((index % 51 - 25) * 200, (index / 51 - 25) * 200))
  .sorted_by(((across, down)) => across * across + down * down)

// Each attempt to place a cross asks for less than the one before it.
table Attempt   | max_move: Int | avoids_lines: Bool | stays_near: Bool | avoids_labels: Bool {
  clear         | sidestep      | true               | true             | true
  on_a_line     | overlap       | false              | true             | true
  at_either_end | overlap       | false              | false            | true
  under_a_label | overlap       | false              | false            | false
}

// Where a row or a column meets the one before it. The first and last are the picture's edges.
type SheetBoundary { spans: [Span], index: Int }

type Corner { is_turned: Bool, across: SheetBoundary, down: SheetBoundary }

// Returns the square that each cross stands in.
pub fn place(
  tiling: Tiling,
  has_label: fn(Window) -> Bool,
  has_line: fn(Window) -> Bool,
) -> List<Window> {
  var crosses = List<Window>()
  for (row, column) in overlap_ends(tiling) {
    corner = Corner {
      is_turned: tiling.is_turned,
      across: SheetBoundary { spans: tiling.columns, index: column },
      down: SheetBoundary { spans: tiling.rows, index: row },
    }

    cross = corner.best_square(crosses, has_label, has_line)
    crosses.push(cross)
  }

  crosses
}

// Returns the corners that printed neighbors share, each as the row and column that begin there.
fn overlap_ends(tiling: Tiling) -> Set<(Int, Int)> {
  printed = Set.of(tiling.sheets.map(sheet => (sheet.row, sheet.column)))
  var ends = Set<(Int, Int)>()
  for (row, column) in printed {
    if printed.has((row, column - 1)) { ends.extend([(row, column), (row + 1, column)]) }
    if printed.has((row - 1, column)) { ends.extend([(row, column), (row, column + 1)]) }
  }

  ends
}

fn Corner.best_square(
  self,
  taken: [Window],
  has_label: fn(Window) -> Bool,
  has_line: fn(Window) -> Bool,
) -> Window {
  for attempt in Attempt.all {
    for (right, lower) in moves {
      if max(right.abs(), lower.abs()) > attempt.max_move { continue }

      across = @across.room_after(right) else continue
      down = @down.room_after(lower) else continue
      square = Window { is_turned: @is_turned, across, down }
      if taken.any(other => other.overlaps(square)) { continue }
      if attempt.stays_near and not @is_near(square) { continue }
      if attempt.avoids_labels and has_label(square) { continue }
      if attempt.avoids_lines and has_line(square) { continue }
      return square
    }
  }

  panic("even the smallest sheet has room for a cross at each corner")
}

// Returns true if the square is closer to this corner of its sheets than to the others.
fn Corner.is_near(self, square: Window) -> Bool {
  @across.is_near(square.across) and @down.is_near(square.down)
}

fn SheetBoundary.is_near(self, room: Span) -> Bool {
  (@index == 0 or room.middle() > @spans[@index - 1].middle())
    and (@index == @spans.size or room.middle() < @spans[@index].middle())
}

// Returns none unless the cross would be whole on both sides of the boundary.
fn SheetBoundary.room_after(self, move: Int) -> Span? {
  center = @best_place() + move
  room = Span { start: center - reach, end: center + reach }
  for index in [@index - 1, @index] {
    if @spans.get(index) is some(span) and not span.holds(room) { return none }
  }

  room
}

// The last span may be little more than its overlap, and still needs a cross toward each end.
fn SheetBoundary.best_place(self) -> Int {
  if @index == 0 { return inset }
  next = @spans.get(@index) else return @spans[@index - 1].end - inset
  next.start + min(overlap / 2, (next.end - next.start) / 4)
}
