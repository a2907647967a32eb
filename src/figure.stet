// Draws each section's foundation, and writes a picture as SVG.
import markup
import ./crosses { arm_length }
import ./labels { PlacedLabel, Pointer }
import ./pattern { PatternSection }
import ./picture_geometry { Outline, Position, Rectangle, hundredths, inch, ten_thousandths }
import ./tiling { Paper, Tiling, Window }
import ./view { View, margin, with_margins }

const seam_allowance = 25.0

// An allowance that reaches no farther than this onto a sheet only touches its edge.
const hairline = 1.0e-6

pub type Figure { left: F64, top: F64, width: F64, height: F64, shapes: List<Html> }

// A section's picture, before it's drawn.
pub type Foundation { edges: Rectangle, outlines: List<Outline>, labels: List<PlacedLabel> }

pub fn Foundation.new(section: PatternSection, scale: F64) -> Foundation {
  (low, high) = section.bounds()
  view = View { origin: low, across: scale, down: scale }
  var edges = with_margins(F64(high.x - low.x) * scale, F64(high.y - low.y) * scale)

  targets = section.patches.map(patch => view.target(patch))
  placed = labels.legible(targets, edges.padded(-margin, -margin))
  for label in placed {
    if label.pointer is not none { edges = edges.including(label.bounds()) }
  }

  Foundation { edges, outlines: section.patches.map(patch => view.outline(patch)), labels: placed }
}

// The crosses go on before the labels, so that they can't hide one.
pub fn Foundation.figure(self, cross_centers: [Position]) -> Figure {
  // A thick line round each patch makes the allowance, once the patches cover its inner half.
  shapes = @outlines.map(outline => allowance_part(outline))
    + @outlines.map(outline => patch_part(outline, "white"))
    + cross_centers.map(center => cross_part(center))
    + @labels.map(label => label_part(label))
  Figure.new(@edges, shapes)
}

pub fn Foundation.tiling(self, paper: Paper) -> Tiling? {
  width = try ten_thousandths(@edges.width())
  height = try ten_thousandths(@edges.height())
  tiling.arrange(width, height, paper, window => @cropped(window).is_blank())
}

// Returns a figure for each of the tiling's sheets.
pub fn Foundation.sheet_figures(self, tiling: Tiling) -> List<Figure> {
  squares = crosses.place(tiling, square => @has_label_in(square), square => @has_line_in(square))
  tiling.sheets.map(sheet => {
    shown = squares.filter(square => sheet.window.holds(square))
    figure = @cropped(sheet.window).figure(shown.map(square => @area_of(square).center()))
    if tiling.is_turned { figure.turned() } else { figure }
  })
}

// Keeps just what shows in the window, even in part.
fn Foundation.cropped(self, window: Window) -> Foundation {
  area = @area_of(window)
  Foundation {
    edges: area,
    outlines: @outlines.filter(outline => outline.distance_to(area) < seam_allowance - hairline),
    labels: @labels.filter(label => label.shows_in(area)),
  }
}

fn Foundation.is_blank(self) -> Bool { @outlines.is_empty() and @labels.is_empty() }

fn Foundation.has_label_in(self, window: Window) -> Bool {
  area = @area_of(window)
  @labels.any(label => label.bounds().overlaps(area))
}

// A line is a seam or a pointer.
fn Foundation.has_line_in(self, window: Window) -> Bool {
  area = @area_of(window)
  @labels.any(label => label.pointer is some(pointer) and area.distance_to(pointer.stroke()) == 0.0)
    or @outlines.any(outline => outline.sides.any(side => area.distance_to(side) == 0.0))
}

// Finds a window in the upright picture. A turned picture's left edge is the upright one's bottom.
fn Foundation.area_of(self, window: Window) -> Rectangle {
  Window { is_turned, across, down } = window
  left = rounded(@edges.left)
  top = rounded(@edges.top)
  if is_turned {
    bottom = top + rounded(@edges.height())
    Rectangle {
      left: left + hundredths(down.start),
      top: bottom - hundredths(across.end),
      right: left + hundredths(down.end),
      bottom: bottom - hundredths(across.start),
    }
  } else {
    Rectangle {
      left: left + hundredths(across.start),
      top: top + hundredths(down.start),
      right: left + hundredths(across.end),
      bottom: top + hundredths(down.end),
    }
  }
}

pub fn Figure.new(edges: Rectangle, take shapes: List<Html>) -> Figure {
  Figure {
    left: rounded(edges.left),
    top: rounded(edges.top),
    width: rounded(edges.width()),
    height: rounded(edges.height()),
    shapes,
  }
}

// A length is printed twice, in inches and in the view box. It's rounded here, just once, because a
// browser would scale the whole picture if the two were rounded differently.
fn rounded(length: F64) -> F64 { (length * 100.0).round() / 100.0 }

// A quarter turn clockwise takes the place x,y to -y,x.
fn Figure.turned(self) -> Figure {
  group: Html = "<g transform=\"rotate(90)\">\n{@shapes}</g>\n"
  Figure {
    left: rounded(-@top - @height),
    top: @left,
    width: @height,
    height: @width,
    shapes: [group],
  }
}

pub fn Figure.svg(self) -> Html {
  """
    <svg xmlns="http://www.w3.org/2000/svg" width="{(@width / inch).to_fixed(4)}in" height="{(@height / inch).to_fixed(4)}in" viewBox="{@left} {@top} {@width.to_fixed(2)} {@height.to_fixed(2)}" stroke-linejoin="round" text-anchor="middle">
    {@shapes}</svg>
    """
}

fn points_of(outline: Outline) -> Text {
  outline.sides.map(side => "{side.from.x.to_fixed(2)},{side.from.y.to_fixed(2)}").join(" ")
}

fn allowance_part(outline: Outline) -> Html {
  "<polygon points=\"{points_of(outline)}\" fill=\"none\" stroke=\"#ccc\" stroke-width=\"{2.0 * seam_allowance}\"/>\n"
}

pub fn patch_part(outline: Outline, fill: Str) -> Html {
  "<polygon points=\"{points_of(outline)}\" fill=\"{fill}\" stroke=\"black\"/>\n"
}

pub fn label_part(label: PlacedLabel) -> Html {
  PlacedLabel { text, middle, size, .. } = label
  baseline = middle.y + size * 0.35
  pointer: Html = if label.pointer is some(line) { pointer_part(line) } else { "" }
  "<text x=\"{middle.x.to_fixed(2)}\" y=\"{baseline.to_fixed(2)}\" font-size=\"{size.to_fixed(2)}\">{text}</text>\n{pointer}"
}

fn pointer_part(pointer: Pointer) -> Html {
  Pointer { start, dot } = pointer
  x = dot.center.x.to_fixed(2)
  y = dot.center.y.to_fixed(2)
  """
    <line x1="{start.x.to_fixed(2)}" y1="{start.y.to_fixed(2)}" x2="{x}" y2="{y}" stroke="#c00" stroke-dasharray="1 2"/>
    <circle cx="{x}" cy="{y}" r="{dot.radius.to_fixed(2)}" fill="#c00"/>

    """
}

fn cross_part(center: Position) -> Html {
  arm = hundredths(arm_length)
  Position { x, y } = center
  level = "M {(x - arm).to_fixed(2)} {y.to_fixed(2)} h {2.0 * arm}"
  upright = "M {x.to_fixed(2)} {(y - arm).to_fixed(2)} v {2.0 * arm}"
  "<path class=\"cross\" d=\"{level} {upright}\" fill=\"none\" stroke=\"#06c\"/>\n"
}
