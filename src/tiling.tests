// Reads a page's sheets back, and compares them with a slow model that lays paper over each
// section's whole picture. Lengths are inches.
import ./block { Block, Length }
import ./drawing
import ./fixtures { halves, house, pattern_of, whiskers }
import ./measuring { box_of, gap_between }
import ./page { Inches, Page, TooManySheets }
import ./printout { Cross, Picture, Place, Printout, outlines_in, whole_pictures }
import ./samples { slashed_block, with_strips }

// This is far less than the ten-thousandth of an inch that a page can tell apart.
const rounding = 1.0e-7

table printable_area(paper: Paper) -> (F64, F64) {
  :letter or :a4 => (7.25, 10.0)
  :legal         => (7.25, 13.0)
  :tabloid       => (10.0, 16.0)
  :a3            => (10.5, 15.5)
}

// Rows and columns are counted from 1.
data Cell { row: Int, column: Int, left: F64, top: F64, right: F64, bottom: F64 }

data Grid { is_turned: Bool, cells: List<Cell> }

fn ranges_along(length: F64, shown: F64) -> List<(F64, F64)> {
  var ranges = List<(F64, F64)>(), start = 0.0
  while start + shown < length {
    ranges.push((start, start + shown))
    start += shown - 0.5
  }

  ranges + [(start, length)]
}

fn Grid.new(whole: Picture, is_turned: Bool, across: F64, down: F64) -> Grid {
  (width, height) = if is_turned {
    (whole.height, whole.width)
  } else {
    (whole.width, whole.height)
  }

  var cells = List<Cell>()
  for row, (top, bottom) in ranges_along(height, down) {
    for column, (left, right) in ranges_along(width, across) {
      cells.push(Cell { row: row + 1, column: column + 1, left, top, right, bottom })
    }
  }

  Grid { is_turned, cells }
}

// Returns none if there are too many sheets.
fn expected_grid(whole: Picture, paper: Paper) -> Grid? {
  (across, down) = printable_area(paper)
  if max(whole.width, whole.height) > 100.0 * down { return none }

  for is_turned in [false, true] {
    grid = Grid.new(whole, is_turned, across, down)
    if grid.cells.size == 1 { return grid }
  }

  grids = [false, true].map(is_turned => Grid.new(whole, is_turned, across, down - 0.5))
  if grids.all(grid => grid.cells.size > 100) { return none }
  grids.map(grid => grid.without_blanks(whole)).min_by(grid => grid.cells.size)
}

fn Grid.without_blanks(self, whole: Picture) -> Grid {
  Grid {
    ..self,
    cells: @cells.filter(cell => {
      seen = @seen_in(cell, whole)
      seen.shapes.size + seen.labels.size + seen.lines.size > 0
    }),
  }
}

// Keeps what would put ink in the cell.
fn Grid.seen_in(self, cell: Cell, whole: Picture) -> Picture {
  Picture {
    ..whole,
    shapes: whole.shapes.filter(shape => @gap(cell, whole, shape.corners) < shape.line_width / 2.0),
    labels: whole.labels.filter(label => @gap(cell, whole, box_of(label, :reserved)) < 0.0),
    lines: whole.lines.filter(line => @gap(cell, whole, [line.from, line.to]) < line.width / 2.0),
    dots: whole.dots.filter(dot => @gap(cell, whole, [dot.center]) < dot.radius),
  }
}

fn Grid.gap(self, cell: Cell, whole: Picture, corners: [Place]) -> F64 {
  taped = corners.map(corner => @taped_place(whole, corner))
  gap_between(corners_of(cell.left, cell.top, cell.right, cell.bottom), taped) + rounding
}

fn corners_of(left: F64, top: F64, right: F64, bottom: F64) -> List<Place> {
  [(left, top), (right, top), (right, bottom), (left, bottom)].map(((x, y)) => Place { x, y })
}

// Returns where a place of the whole picture belongs, once the sheets are taped together. A turn
// clockwise takes the left edge to the top, and the bottom to the left.
fn Grid.taped_place(self, whole: Picture, place: Place) -> Place {
  Place { x, y } = whole.on_paper(place)
  if @is_turned { Place { x: whole.height - y, y: x } } else { Place { x, y } }
}

fn is_same(first: F64, second: F64) -> Bool { (first - second).abs() < rounding }

fn expect_cut_from(whole: Picture, grid: Grid, cell: Cell, sheet: Picture) {
  expect is_same(sheet.width, cell.right - cell.left)
  expect is_same(sheet.height, cell.bottom - cell.top)
  expect sheet.is_turned == grid.is_turned and sheet.has_round_joins
  for corner in whole.shapes[0].corners {
    printed = sheet.on_paper(corner)
    taped = grid.taped_place(whole, corner)
    expect is_same(cell.left + printed.x, taped.x) and is_same(cell.top + printed.y, taped.y)
  }

  expect_includes(sheet, grid.seen_in(cell, whole))
  expect_includes(whole, sheet)
}

fn expect_includes(larger: Picture, smaller: Picture) {
  expect has_in_order(larger.shapes, smaller.shapes) and has_in_order(larger.labels, smaller.labels)
  expect has_in_order(larger.lines, smaller.lines) and has_in_order(larger.dots, smaller.dots)
}

fn has_in_order<T: Equal>(items: [T], wanted: [T]) -> Bool {
  var found = 0
  for item in items {
    if found < wanted.size and item == wanted[found] { found += 1 }
  }

  found == wanted.size
}

fn expect_captions(letter: Str, grid: Grid, sheets: [Picture]) {
  for index, cell in grid.cells {
    var lines = copy sheets[index].caption
    if grid.cells.size > 1 {
      number = "sheet {index + 1} of {grid.cells.size}"
      expect lines.pop() == "Section {letter}, {number}: row {cell.row}, column {cell.column}"
    }

    if index == 0 {
      expect lines.pop() is some(order) and order.starts_with("Sew in this order: {letter}1 ")
      if grid.is_turned {
        expect lines.pop() == "This section is turned a quarter turn clockwise."
      }
    }

    expect lines.is_empty()
  }
}

fn expect_crosses(whole: Picture, grid: Grid, sheets: [Picture]) {
  // Each sheet starts as a piece by itself, and taping two sheets joins their pieces.
  var pieces = List.filled_by(sheets.size, index => index)
  for first, one in grid.cells {
    var matched = List<Cross>()
    for second, other in grid.cells {
      if (one.row - other.row).abs() + (one.column - other.column).abs() != 1 { continue }

      // A sheet shows each cross that would be on it with a hundredth of an inch to spare.
      shared =
        sheets[first].crosses.filter(cross => grid.gap(other, whole, [cross.center]) < -0.059_99)
      expect shared.all(cross => sheets[second].crosses.has(cross))
      places = shared.map(cross => grid.place_past_labels(whole, cross))
      expect_one_at_each_end(
        one,
        other,
        places.filter(place => not grid.is_extra(place, one, other)),
      )
      matched.extend(shared)
      pieces = pieces.map(piece => if piece == pieces[second] { pieces[first] } else { piece })
    }

    for cross in sheets[first].crosses {
      expect matched.has(cross) and cross.color == "#06c" and cross.arm == 0.05
      Place { x, y } = sheets[first].on_paper(cross.center)
      expect cross.arm < x < sheets[first].width - cross.arm
      expect cross.arm < y < sheets[first].height - cross.arm
      expect sheets[first].labels.all(
        label => gap_between(square_of(cross), box_of(label, :widest_ink)) > 0.0
      )
    }
  }

  expect pieces.all(piece => piece == pieces[0])
}

fn expect_one_at_each_end(one: Cell, other: Cell, places: [Place]) {
  (start, end, along) = if one.row == other.row {
    (one.top, one.bottom, places.map(place => place.y))
  } else {
    (one.left, one.right, places.map(place => place.x))
  }

  near = min(0.75, (end - start) / 2.0)
  expect along.sorted() is [first, second] and first < start + near and second > end - near
}

// Returns where a cross is. But moved labels may leave it no way to the picture's right or bottom
// edge. One that stands against such a wall of them counts as being at that edge.
fn Grid.place_past_labels(self, whole: Picture, cross: Cross) -> Place {
  Place { x, y } = @taped_place(whole, cross.center)
  (right, bottom) = if @is_turned {
    (whole.height, whole.width)
  } else {
    (whole.width, whole.height)
  }

  beside = [-0.18, -0.06, 0.06, 0.18]
  if right - x < 0.45 and beside.all(step => @is_by_label(whole, x + 0.02, y + step)) {
    Place { x: right, y }
  } else if bottom - y < 0.45 and beside.all(step => @is_by_label(whole, x + step, y + 0.02)) {
    Place { x, y: bottom }
  } else {
    Place { x, y }
  }
}

fn Grid.is_by_label(self, whole: Picture, x: F64, y: F64) -> Bool {
  whole.labels.any(
    label => gap_between(
      [Place { x, y }],
      box_of(label, :reserved).map(corner => @taped_place(whole, corner)),
    ) < 0.06
  )
}

// The far half of a last row or column that's under an inch lies partly on the sheets before it.
// A cross there is for the sheets within that row or column, though the others show it too.
fn Grid.is_extra(self, place: Place, one: Cell, other: Cell) -> Bool {
  @cells.any(
    cell => (cell.row > min(one.row, other.row) and place.y > (cell.top + cell.bottom) / 2.0)
      or (cell.column > min(one.column, other.column) and place.x > (cell.left + cell.right) / 2.0)
  )
}

fn square_of(cross: Cross) -> List<Place> {
  Cross { center, arm, .. } = cross
  corners_of(center.x - arm, center.y - arm, center.x + arm, center.y + arm)
}

fn expect_true_sheets(block: Block, finished_width: Inches, paper: Paper) {
  pattern = pattern_of(block)
  wholes = whole_pictures(pattern, finished_width)
  var grids = List<Grid>()
  for index, section in pattern.sections {
    grid = expected_grid(wholes[index], paper) else {
      refused = Page.new(pattern, finished_width, paper) catch e {
        expect e.letter == section.letter
        return
      }

      panic("it has too many sheets, but was laid out as {refused.tilings[index]}")
    }

    grids.push(grid)
  }

  saved = Page.new(pattern, finished_width, paper).html.into_text()
  printout = Printout.new(saved)
  expect printout.pictures.size == 2 + grids.sum(grid => grid.cells.size)
  (across, down) = printable_area(paper)
  expect printout.pictures.all(picture => picture.width <= across and picture.height <= down)

  for index, grid in grids {
    letter = pattern.sections[index].letter
    sheets = printout.sheets_of(letter)
    expect sheets.size == grid.cells.size
    expect_captions(letter, grid, sheets)
    for at, cell in grid.cells { expect_cut_from(wholes[index], grid, cell, sheets[at]) }
    expect_crosses(wholes[index], grid, sheets)
  }

  is_divided = grids.any(grid => grid.cells.size > 1)
  expect saved.count("To tape a section's sheets together") == if is_divided { 1 } else { 0 }
}

test "any block is refused or put on sheets as the model says" (
  width: Length,
  height: Length,
  seed: u64,
  finished_width: Inches,
  paper: Paper,
) {
  expect_true_sheets(slashed_block(width, height, seed), finished_width, paper)
}

test "blocks of 5 to 100 inches are put on sheets as the model says" {
  step = each(0..40)
  finished_width = Inches.units(5000 + 63 * step * step)
  expect_true_sheets(slashed_block(48, 36, u64(step)), finished_width, each(Paper.all))
}

test "a picture that has grown for its moved labels is divided with them" {
  block = with_strips(slashed_block(1, 1, 0), 60, each(1, 2))
  expect_true_sheets(block, each(6.69, 8, 13.5), :letter)
}

// Returns the columns and the rows on Letter, and whether they're turned.
fn shape_on_letter(width: Int, height: Int) -> (Int, Int, Bool)? {
  tiling = try arrange(width, height, :letter, _ => false)
  (tiling.columns.size, tiling.rows.size, tiling.is_turned)
}

// Each size is the largest for its sheets, or is a ten-thousandth of an inch more.
test shape_on_letter {
  72_500, 100_000  => (1, 1, false)
  72_501, 72_500   => (1, 1, true)
  100_000, 72_500  => (1, 1, true)
  72_501, 72_501   => (2, 1, false)
  72_500, 100_001  => (1, 2, false)
  140_000, 95_000  => (2, 1, false)
  140_001, 95_000  => (3, 1, false)
  140_000, 95_001  => (2, 2, false)
  680_000, 905_000 => (10, 10, false)
  905_000, 680_000 => (10, 10, true)
  680_001, 905_000 => none
}

test "a picture of just 7.25 by 10 inches fits, and one that's any larger doesn't" {
  (width, height, finished_width, count) =
    each((669, 944, 6690, 1), (1, 1, 6691, 2), (1, 1, 6695, 2), (1, 3, 3147, 2))
  block = drawing.parse("block {width} {height}\na: 0,0 {width},0 {width},{height} 0,{height}")
  saved = Page.new(pattern_of(block), Inches.units(finished_width), :letter)
  expect Printout.new(saved.html.text()).sheets_of("A").size == count
}

test "the two halves of a 16-inch block each leave out the sheet in their empty corner" {
  block = drawing.parse(halves)
  printout = Printout.new(Page.new(pattern_of(block), 16, :letter).html.text())
  expect printout.pictures[2..].map(picture => picture.caption[picture.caption.size - 1]) == [
    "Section A, sheet 1 of 5: row 1, column 1",
    "Section A, sheet 2 of 5: row 1, column 2",
    "Section A, sheet 3 of 5: row 1, column 3",
    "Section A, sheet 4 of 5: row 2, column 1",
    "Section A, sheet 5 of 5: row 2, column 2",
    "Section B, sheet 1 of 5: row 1, column 1",
    "Section B, sheet 2 of 5: row 1, column 2",
    "Section B, sheet 3 of 5: row 2, column 1",
    "Section B, sheet 4 of 5: row 2, column 2",
    "Section B, sheet 5 of 5: row 2, column 3",
  ]
}

test "a sheet is printed as soon as an allowance reaches its corner" {
  // The corner of row 2, column 2 is a quarter inch from A's long side at 14.8364 inches.
  block = drawing.parse(halves)
  pattern = pattern_of(block)
  expect Page.new(pattern, 14.836, :letter).tilings[0].sheets.size == 4
  expect Page.new(pattern, 14.837, :letter).tilings[0].sheets.size == 5
  expect_true_sheets(block, each(14.836, 14.837, 67.5), :letter)
}

test "a sheet with only labels and pointers is printed" {
  block = with_strips(slashed_block(1, 1, 0), 100, 1)
  saved = Page.new(pattern_of(block), 1, :letter)
  expect Printout.new(saved.html.text()).sheets_of("A").any(sheet => sheet.shapes.is_empty())
  expect_true_sheets(block, 1, :letter)
}

test "a cross steps aside for a label that's just where four sheets meet" {
  expect_true_sheets(
    drawing.parse("block 1344 1794\na: 0,0 1344,0 1344,1794 0,1794"),
    13.44,
    :letter,
  )
}

test "a last row or column that's little more than its overlap still has two crosses" {
  // Beyond these sizes, a square needs another row, another column, or both.
  size = each(8940, 13_440, 26_940) + each(1, 60, 110, 120, 130, 200, 250, 500)
  expect_true_sheets(drawing.parse("block 1 1\na: 0,0 1,0 1,1 0,1"), Inches.units(size), :letter)
}

test "crosses keep clear of labels in a section of narrow strips" {
  count = each(30, 50, 90)
  is_level = each(false, true)
  strips = List.filled_by(count, at => if is_level {
    "p{at}: 0,{at} {count},{at} {count},{at + 1} 0,{at + 1}"
  } else {
    "p{at}: {at},0 {at},{count} {at + 1},{count} {at + 1},0"
  })

  block = drawing.parse("block {count} {count}\n{strips.join("\n")}")
  expect_true_sheets(block, each(6.7, 7, 9, 13.44, 13.5, 18), :letter)
}

test "the examples' crosses touch no seam or pointer" {
  block = drawing.parse(each(halves, house, whiskers))
  saved = Page.new(pattern_of(block), Inches.units(500 * each(14..60)), :letter)
  for sheet in Printout.new(saved.html.text()).pictures {
    for square in sheet.crosses.map(cross => square_of(cross)) {
      expect sheet.lines.all(line => gap_between(square, [line.from, line.to]) > 0.005)
      for outline in outlines_in(sheet) {
        for at, corner in outline {
          expect gap_between(square, [corner, outline[(at + 1) % outline.size]]) > 0.005
        }
      }
    }
  }
}
