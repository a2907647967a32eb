// Lays out a section's picture at its true size, upright and in one piece.
import ./figure { Figure, allowance_part, cross_part, label_part, patch_part }
import ./labels { PlacedLabel }
import ./pattern { PatternSection }
import ./picture_geometry { Outline, Position, Rectangle }
import ./view { View, margin, with_margins }

pub const seam_allowance = 25.0

// A section's picture, before it's drawn.
pub data Foundation { edges: Rectangle, outlines: List<Outline>, labels: List<PlacedLabel> }

pub fn Foundation.new(section: PatternSection, scale: F64) -> Foundation {
  (low, high) = section.bounds()
  view = View { origin: low, across: scale, down: scale }
  var edges = with_margins(F64(high.x - low.x) * scale, F64(high.y - low.y) * scale)

  targets = section.patches.map(patch => view.target(patch))
  placed = labels.legible(targets, edges.padded(-margin, -margin))
  for label in placed {
    if label.pointer is not none { edges = edges.including(label.bounds()) }
  }

  Foundation { edges, outlines: section.patches.map(patch => view.outline(patch)), labels: placed }
}

// The crosses go on before the labels, so that they can't hide one.
pub fn Foundation.figure(self, cross_centers: [Position]) -> Figure {
  // A thick line round each patch makes the allowance, once the patches cover its inner half.
  shapes = @outlines.map(outline => allowance_part(outline, seam_allowance))
    + @outlines.map(outline => patch_part(outline, "white"))
    + cross_centers.map(center => cross_part(center))
    + @labels.map(label => label_part(label))
  Figure { edges: @edges, shapes }
}
