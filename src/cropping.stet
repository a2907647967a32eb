// Crops a section's picture to the sheets that it's printed on.
import ./crosses
import ./figure { Figure, rounded }
import ./foundation { Foundation, seam_allowance }
import ./picture_geometry { Rectangle, hundredths, ten_thousandths }
import ./tiling { Paper, Tiling, Window }

// An allowance that reaches no farther than this onto a sheet only touches its edge.
const hairline = 1.0e-6

pub fn tiling_for(foundation: Foundation, paper: Paper) -> Tiling? {
  width = try ten_thousandths(foundation.edges.width())
  height = try ten_thousandths(foundation.edges.height())
  tiling.arrange(width, height, paper, window => is_blank(foundation, window))
}

// Returns a figure for each of the tiling's sheets.
pub fn sheet_figures(foundation: Foundation, tiling: Tiling) -> List<Figure> {
  squares = crosses.place(
    tiling,
    square => has_label_in(foundation, square),
    square => has_line_in(foundation, square),
  )

  tiling.sheets.map(sheet => {
    centers = squares
      .filter(square => sheet.window.holds(square))
      .map(square => area_of(foundation, square).center())
    Figure { ..cropped(foundation, sheet.window).figure(centers), is_turned: tiling.is_turned }
  })
}

// Keeps just what shows in the window, even in part.
fn cropped(foundation: Foundation, window: Window) -> Foundation {
  Foundation { outlines, labels, .. } = foundation
  area = area_of(foundation, window)
  Foundation {
    edges: area,
    outlines: outlines.filter(outline => outline.distance_to(area) < seam_allowance - hairline),
    labels: labels.filter(label => label.shows_in(area)),
  }
}

fn is_blank(foundation: Foundation, window: Window) -> Bool {
  shown = cropped(foundation, window)
  shown.outlines.is_empty() and shown.labels.is_empty()
}

fn has_label_in(foundation: Foundation, window: Window) -> Bool {
  area = area_of(foundation, window)
  foundation.labels.any(label => label.bounds().overlaps(area))
}

// A line is a seam or a pointer.
fn has_line_in(foundation: Foundation, window: Window) -> Bool {
  Foundation { outlines, labels, .. } = foundation
  area = area_of(foundation, window)
  labels.any(label => label.pointer is some(pointer) and area.distance_to(pointer.stroke()) == 0.0)
    or outlines.any(outline => outline.sides.any(side => area.distance_to(side) == 0.0))
}

// Finds a window in the upright picture. A turned picture's left edge is the upright one's bottom.
fn area_of(foundation: Foundation, window: Window) -> Rectangle {
  Window { is_turned, across, down } = window
  left = rounded(foundation.edges.left)
  top = rounded(foundation.edges.top)
  if is_turned {
    bottom = top + rounded(foundation.edges.height())
    Rectangle {
      left: left + hundredths(down.start),
      top: bottom - hundredths(across.end),
      right: left + hundredths(down.end),
      bottom: bottom - hundredths(across.start),
    }
  } else {
    Rectangle {
      left: left + hundredths(across.start),
      top: top + hundredths(down.start),
      right: left + hundredths(across.end),
      bottom: top + hundredths(down.end),
    }
  }
}
