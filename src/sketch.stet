// Draws a section in characters, with each patch's number inside it.
import ./geometry { Point, Segment }
import ./pattern { PatternSection }
import ./polygon { sides_of }

const max_rows = 36  // That makes at most 73 columns.
const usual_rows = 24
const max_rows_per_square = 4
const columns_per_row = 2  // A character is about twice as tall as it's wide.

// Every `squares` of the pattern take up `rows` of the canvas.
type Canvas { origin: Point, rows: Int, squares: Int, cells: List<List<u8>> = [] }

// `block_extent` is the longer side of the block.
pub fn draw(section: PatternSection, block_extent: Int) -> Text {
  var canvas = Canvas.new(section, block_extent)

  // Level and upright edges go on last, so that slanting ones don't break them up.
  edges = section.patches.flat_map(patch => sides_of(patch.corners))
  for edge in edges.sorted_by(edge => edge.from.x == edge.to.x or edge.from.y == edge.to.y) {
    canvas.draw_edge(edge)
  }

  for cell in edges.map(edge => canvas.cell_of(edge.from)) { canvas.cells[cell.y][cell.x] = '+' }
  for index, patch in section.patches { canvas.write_inside(patch.corners, "{index + 1}") }

  canvas.cells.map(row => "    {row.trim_end().utf8_lossy()}\n").join("")
}

fn Canvas.new(section: PatternSection, block_extent: Int) -> Canvas {
  // The sections of a small block share a scale. Those of a large one are each enlarged to fit.
  (low, high) = section.bounds()
  extent = if block_extent <= max_rows { block_extent } else { max(high.x - low.x, high.y - low.y) }

  // A whole number of rows to a square keeps the corners exactly on their cells.
  var canvas = if extent <= max_rows {
    Canvas { origin: low, rows: (usual_rows / extent).clamp(1, max_rows_per_square), squares: 1 }
  } else {
    Canvas { origin: low, rows: max_rows, squares: extent }
  }

  last = canvas.cell_of(high)
  canvas.cells = List.filled(last.y + 1, List.filled(last.x + 1, u8(' ')))
  canvas
}

// Returns a column and a row that are both multiplied by `squares`, so that they're exact.
fn Canvas.scaled(self, point: Point) -> (Int, Int) {
  ((point.x - @origin.x) * @rows * columns_per_row, (point.y - @origin.y) * @rows)
}

fn Canvas.cell_of(self, point: Point) -> Point {
  (x, y) = @scaled(point)
  Point { x: rounded(x, @squares), y: rounded(y, @squares) }
}

fn rounded(numerator: Int, denominator: Int) -> Int {
  (2 * numerator + denominator).floor_div(2 * denominator)
}

// The arithmetic is exact, so that the two patches along a seam draw it on the same cells.
fn Canvas.draw_edge(edit self, edge: Segment) {
  (x, y) = @scaled(edge.from)
  (end_x, end_y) = @scaled(edge.to)
  across = end_x - x
  down = end_y - y
  if across.abs() <= down.abs() * columns_per_row {
    mark: u8 = if across == 0 { '|' } else if across.sign() == down.sign() { '\\' } else { '/' }
    for row in min(y, end_y).ceil_div(@squares)..=max(y, end_y) / @squares {
      @cells[row][rounded(x * down + (row * @squares - y) * across, down * @squares)] = mark
    }
  } else {
    // A shallow line passes through the top, the middle or the bottom third of each cell.
    for column in min(x, end_x).ceil_div(@squares)..=max(x, end_x) / @squares {
      height = y * across + (column * @squares - x) * down
      third = rounded(3 * height, across * @squares) + 1
      @cells[third / 3][column] = if down == 0 { '-' } else { "'-.".bytes[third % 3] }
    }
  }
}

// Writes as near to the middle of a mirrored outline as it can, or not at all if there's no room.
fn Canvas.write_inside(edit self, outline: [Point], text: Str) {
  sides = sides_of(outline)
  var places = List<Point>()
  for y, row in @cells {
    for x in 0..=row.size - text.size {
      if row[x..x + text.size].all(cell => cell == ' ')
          and @is_inside(sides, Point { x, y })
          and @is_inside(sides, Point { x: x + text.size - 1, y }) {
        places.push(Point { x, y })
      }
    }
  }

  corners = outline.map(corner => @cell_of(corner))
  place = places.min_by(cell => corners.sum(corner => squared_distance(cell, corner))) else return
  for offset, digit in text.bytes { @cells[place.y][place.x + offset] = digit }
}

// The sides aren't rounded to cells, since that could move a thin patch onto its neighbor.
fn Canvas.is_inside(self, sides: [Segment], cell: Point) -> Bool {
  sides.all(side => {
    (x, y) = @scaled(side.from)
    (end_x, end_y) = @scaled(side.to)
    (end_x - x) * (cell.y * @squares - y) < (end_y - y) * (cell.x * @squares - x)
  })
}

fn squared_distance(first: Point, second: Point) -> Int {
  (first.x - second.x).pow(2) + ((first.y - second.y) * columns_per_row).pow(2)
}
