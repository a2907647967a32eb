// Writes a picture as SVG.
import markup
import ./crosses { arm_length }
import ./labels { PlacedLabel, Pointer }
import ./picture_geometry { Outline, Position, Rectangle, hundredths, inch }

// The edges and shapes are those of the upright picture. A turn is a quarter turn clockwise.
pub data Figure { edges: Rectangle, shapes: List<Html>, is_turned: Bool = false }

pub fn Figure.svg(self) -> Html {
  left = rounded(@edges.left)
  top = rounded(@edges.top)
  width = rounded(@edges.width())
  height = rounded(@edges.height())
  if not @is_turned { return svg_element(left, top, width, height, @shapes) }

  // A turn takes the place x,y to -y,x.
  group: Html = "<g transform=\"rotate(90)\">\n{@shapes}</g>\n"
  svg_element(rounded(-top - height), left, height, width, [group])
}

// A length is printed twice, in inches and in the view box. It's rounded first, because a browser
// would scale the whole picture if the two were rounded differently.
pub fn rounded(length: F64) -> F64 { (length * 100.0).round() / 100.0 }

fn svg_element(x: F64, y: F64, across: F64, down: F64, shapes: [Html]) -> Html {
  """
    <svg xmlns="http://www.w3.org/2000/svg" width="{(across / inch).to_fixed(4)}in" height="{(down / inch).to_fixed(4)}in" viewBox="{x} {y} {across.to_fixed(2)} {down.to_fixed(2)}" stroke-linejoin="round" text-anchor="middle">
    {shapes}</svg>
    """
}

fn points_of(outline: Outline) -> Text {
  outline.sides.map(side => "{side.from.x.to_fixed(2)},{side.from.y.to_fixed(2)}").join(" ")
}

pub fn allowance_part(outline: Outline, seam_allowance: F64) -> Html {
  "<polygon points=\"{points_of(outline)}\" fill=\"none\" stroke=\"#ccc\" stroke-width=\"{2.0 * seam_allowance}\"/>\n"
}

pub fn patch_part(outline: Outline, fill: Str) -> Html {
  "<polygon points=\"{points_of(outline)}\" fill=\"{fill}\" stroke=\"black\"/>\n"
}

pub fn label_part(label: PlacedLabel) -> Html {
  PlacedLabel { text, middle, size, .. } = label
  baseline = middle.y + size * 0.35
  pointer: Html = if label.pointer is some(line) { pointer_part(line) } else { "" }
  "<text x=\"{middle.x.to_fixed(2)}\" y=\"{baseline.to_fixed(2)}\" font-size=\"{size.to_fixed(2)}\">{text}</text>\n{pointer}"
}

fn pointer_part(pointer: Pointer) -> Html {
  Pointer { start, dot } = pointer
  x = dot.center.x.to_fixed(2)
  y = dot.center.y.to_fixed(2)
  """
    <line x1="{start.x.to_fixed(2)}" y1="{start.y.to_fixed(2)}" x2="{x}" y2="{y}" stroke="#c00" stroke-dasharray="1 2"/>
    <circle cx="{x}" cy="{y}" r="{dot.radius.to_fixed(2)}" fill="#c00"/>

    """
}

pub fn cross_part(center: Position) -> Html {
  arm = hundredths(arm_length)
  Position { x, y } = center
  level = "M {(x - arm).to_fixed(2)} {y.to_fixed(2)} h {2.0 * arm}"
  upright = "M {x.to_fixed(2)} {(y - arm).to_fixed(2)} v {2.0 * arm}"
  "<path class=\"cross\" d=\"{level} {upright}\" fill=\"none\" stroke=\"#06c\"/>\n"
}
