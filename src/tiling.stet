// Fits a picture to the paper. Lengths are whole ten-thousandths of an inch, as a page prints them.

// The width and height are those of the area that can be printed on.
pub table Paper | title: Str | width: Int | height: Int {
  letter        | "Letter"   | 72_500     | 100_000
  a4            | "A4"       | 72_500     | 100_000
  legal         | "Legal"    | 72_500     | 130_000
  tabloid       | "Tabloid"  | 100_000    | 160_000
  a3            | "A3"       | 105_000    | 155_000
}

pub const overlap = 5_000
const caption_height = 5_000
pub const max_sheets = 100

// Part of a picture's width or height, measured from its left or its top as it's printed.
pub data Span { start: Int, end: Int }

// The part of a picture that one sheet shows. A turn is a quarter turn clockwise.
pub data Window { is_turned: Bool, across: Span, down: Span }

// Rows and columns are counted from 0.
pub data Sheet { row: Int, column: Int, window: Window }

// How a picture is printed. The sheets go row by row, without those that would be blank.
pub data Tiling { is_turned: Bool, columns: List<Span>, rows: List<Span>, sheets: List<Sheet> }

// Returns none if the whole grid would have too many sheets both ways round.
pub fn arrange(width: Int, height: Int, paper: Paper, is_blank: fn(Window) -> Bool) -> Tiling? {
  // Every sheet fits the paper, with its caption if it has one. That's half an inch tall.
  claim if result is some(tiling) {
    every sheet in tiling.sheets {
      sheet.window.across.length() <= paper.width
        and sheet.window.down.length() + (if tiling.is_divided() { 5_000 } else { 0 })
          <= paper.height
    }
  }

  // The grid covers just the picture, and neighbors overlap by half an inch.
  claim if result is some(tiling) {
    covers(tiling.columns, if tiling.is_turned { height } else { width })
      and covers(tiling.rows, if tiling.is_turned { width } else { height })
  }

  // A picture that fits on one sheet gets one, and is only turned if it has to be.
  spec fits_upright = width <= paper.width and height <= paper.height
  claim if fits_upright or (height <= paper.width and width <= paper.height) {
    result is some(tiling)
      and tiling.sheets.size == 1
      and not tiling.is_divided()
      and tiling.is_turned != fits_upright
  }

  if paper.holds(width, height) { return one_sheet(width, height, is_turned: false) }
  if paper.holds(height, width) { return one_sheet(height, width, is_turned: true) }
  if needs_too_many(width, height, paper) and needs_too_many(height, width, paper) { return none }

  upright = divided(width, height, paper, is_blank, is_turned: false)
  turned = divided(height, width, paper, is_blank, is_turned: true)
  if turned.sheets.size < upright.sheets.size { turned } else { upright }
}

spec fn covers(spans: [Span], length: Int) -> Bool {
  spans.size > 0
    and spans[0].start == 0
    and spans[spans.size - 1].end == length
    and every index in 1..spans.size { spans[index - 1].end - spans[index].start == 5_000 }
}

spec fn Span.length(self) -> Int { @end - @start }

pub fn Tiling.is_divided(self) -> Bool { @columns.size > 1 or @rows.size > 1 }

pub fn Span.middle(self) -> Int { (@start + @end) / 2 }

pub fn Span.holds(self, other: Span) -> Bool { @start <= other.start and other.end <= @end }

fn Span.overlaps(self, other: Span) -> Bool { @start < other.end and other.start < @end }

pub fn Window.holds(self, other: Window) -> Bool {
  @across.holds(other.across) and @down.holds(other.down)
}

pub fn Window.overlaps(self, other: Window) -> Bool {
  @across.overlaps(other.across) and @down.overlaps(other.down)
}

fn Paper.holds(self, width: Int, height: Int) -> Bool { width <= @width and height <= @height }

fn Paper.height_below_caption(self) -> Int { @height - caption_height }

fn one_sheet(width: Int, height: Int, is_turned: Bool) -> Tiling {
  across = Span { start: 0, end: width }
  down = Span { start: 0, end: height }
  sheet = Sheet { row: 0, column: 0, window: Window { is_turned, across, down } }
  Tiling { is_turned, columns: [across], rows: [down], sheets: [sheet] }
}

fn needs_too_many(width: Int, height: Int, paper: Paper) -> Bool {
  count: i128 = span_count(width, paper.width) * span_count(height, paper.height_below_caption())
  count > max_sheets
}

fn divided(
  width: Int,
  height: Int,
  paper: Paper,
  is_blank: fn(Window) -> Bool,
  is_turned: Bool,
) -> Tiling {
  columns = spans(width, paper.width)
  rows = spans(height, paper.height_below_caption())
  var sheets = List<Sheet>()
  for row, down in rows {
    for column, across in columns {
      window = Window { is_turned, across, down }
      if not is_blank(window) { sheets.push(Sheet { row, column, window }) }
    }
  }

  Tiling { is_turned, columns, rows, sheets }
}

// Covers a length with the fewest overlapping spans, none of which is longer than `shown`.
fn spans(length: Int, shown: Int) -> List<Span> {
  require shown > overlap
  claim covers(result, length)
  claim every span in result { span.length() <= shown }
  claim every index in 0..result.size - 1 {
    result[index].length() == shown and result[index].end < length
  }

  List.filled_by(span_count(length, shown), index => {
    start = index * (shown - overlap)
    Span { start, end: min(start + shown, length) }
  })
}

fn span_count(length: Int, shown: Int) -> Int {
  if length <= shown { 1 } else { (length - overlap).ceil_div(shown - overlap) }
}
