// The pattern as a page to print at its true size, and to sew on.
import markup
import ./cropping { sheet_figures, tiling_for }
import ./figure { Figure }
import ./foundation { Foundation }
import ./front_view { FrontView }
import ./pattern { Pattern, PatternSection }
import ./picture_geometry { inch }
import ./report
import ./tiling { Paper, Tiling }

pub type Inches = Decimal(3) where it > 0, "has to be more than 0"

// Every page begins with these lines, and that's how one is recognized, however old it is.
pub const opening: Html = """
  <!doctype html>
  <meta charset="utf-8">
  <title>Foundation pattern</title>

  """

const taping: Html = """
  <p>To tape a section's sheets together, lay them out by the row and column in their captions.
  A sheet that would be blank is left out. Trim off any caption or blank margin that's in the way,
  and overlap each sheet with its neighbors so that their small blue crosses lie exactly on one
  another. It helps to hold them up to a window. The crosses aren't for sewing.</p>

  """

// There's a tiling for each section.
pub data Page { html: Html, tilings: List<Tiling> }

pub data TooManySheets { letter: Text }

pub fn Page.new(pattern: Pattern, finished_width: Inches, paper: Paper) -> Page {
  scale = F64(finished_width.units) / 1000.0 * inch / F64(pattern.width)
  var sections = List<Html>(), tilings = List<Tiling>()
  for section in pattern.sections {
    foundation = Foundation.new(section, scale)
    tiling = tiling_for(foundation, paper) else fail TooManySheets { letter: section.letter }
    sections.push(section_part(section, tiling, sheet_figures(foundation, tiling)))
    tilings.push(tiling)
  }

  help: Html = if tilings.any(tiling => tiling.is_divided()) { taping } else { "" }
  joining = joining_part(pattern)
  unit = if finished_width == 1 { "inch" } else { "inches" }
  html: Html = """
    {opening}{size_style(paper)}
    <style>
    @page \{ margin: 0.45in }
    @media print \{ body \{ margin: 0 } }
    body \{ font: 11pt sans-serif }
    section \{ break-inside: avoid }
    svg \{ display: block }
    .divided \{ break-inside: auto }
    .sheet \{ break-before: page; break-after: page; break-inside: avoid }
    .sheet p \{ margin: 0; height: 0.5in; line-height: 0.5in }
    </style>
    <h1>Foundation pattern</h1>
    <p>{report.summary(pattern)} It finishes {finished_width.text().without_trailing_zeros()} {unit} wide, and looks like this from the front.</p>
    {front_part(pattern, paper)}
    <p>The patterns are mirrored: put the fabric on the unprinted side, and sew on the lines.
    The gray band is a quarter-inch seam allowance. Load {paper.title} paper. Print at 100%, and check that this bar is one inch long.</p>
    <svg xmlns="http://www.w3.org/2000/svg" width="1in" height="0.1in" viewBox="0 0 10 1"><rect width="10" height="1"/></svg>
    {help}{sections}{joining}
    """
  Page { html, tilings }
}

// With the page's margins, each of these leaves a little more than the paper's printable area.
table size_style(paper: Paper) -> Html {
  :letter  => "<style>@page \{ size: letter }</style>"
  :a4      => "<style>@page \{ size: A4 }</style>"
  :legal   => "<style>@page \{ size: legal }</style>"
  :tabloid => "<style>@page \{ size: 11in 17in }</style>"
  :a3      => "<style>@page \{ size: A3 }</style>"
}

fn front_part(pattern: Pattern, paper: Paper) -> Html {
  front = FrontView.new(pattern, paper)
  note: Html = if front.is_enlarged { "<p>This picture isn't for sewing on.</p>\n" } else { "" }
  var lines = List<Html>()
  for index in front.unlabeled {
    section = pattern.sections[index]
    (top_left, bottom_right) = section.unmirrored_bounds(pattern.width)
    place = "It lies between {top_left} and {bottom_right} in your drawing."
    lines.push("\n<p>Section {section.letter} is too small to label here. {place}</p>")
  }

  "{note}{front.figure.svg()}{lines}"
}

fn section_part(section: PatternSection, tiling: Tiling, figures: [Figure]) -> Html {
  note: Html = if tiling.is_turned {
    "<p>This section is turned a quarter turn clockwise.</p>\n"
  } else {
    ""
  }

  order = section.patches.map(patch => "{patch.label} {patch.name}").join(", ")
  heading: Html = "<h2>Section {section.letter}</h2>\n{note}<p>Sew in this order: {order}.</p>\n"
  if not tiling.is_divided() { return "<section>{heading}{figures[0].svg()}</section>\n" }

  var sheets = List<Html>()
  for index, sheet in tiling.sheets {
    place = "row {sheet.row + 1}, column {sheet.column + 1}"
    caption = "Section {section.letter}, sheet {index + 1} of {tiling.sheets.size}: {place}"
    sheets.push("<div class=\"sheet\"><p>{caption}</p>\n{figures[index].svg()}</div>\n")
  }

  "<section class=\"divided\">{heading}{sheets}</section>\n"
}

fn joining_part(pattern: Pattern) -> Html {
  if pattern.joins.is_empty() { return "" }

  var steps = List<Html>()
  for join in pattern.joins { steps.push("<li>Sew {join.first} to {join.second}.</li>\n") }
  "<section><h2>Joining order</h2><ol>\n{steps}</ol></section>\n"
}
