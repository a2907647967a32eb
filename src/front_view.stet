// Lays out the picture of the whole block, as it looks from the front.
import markup
import ./figure { Figure, label_part, patch_part }
import ./geometry { Point }
import ./pattern { Pattern }
import ./picture_geometry { hundredths }
import ./tiling { Paper }
import ./view { View, margin, with_margins }

const usual_size = 300.0
const heading_height = 200.0  // what an enlarged front view leaves for the text above it

const tints: List<Text> = ["#f6d6d0", "#d3e5f5", "#dcecc9", "#f9ebbd", "#e2d7f0", "#cdebe4"]

// The front view, and the indexes of the sections that have no label on it, in order.
pub data FrontView { figure: Figure, is_enlarged: Bool, unlabeled: List<Size> }

pub fn FrontView.new(pattern: Pattern, paper: Paper) -> FrontView {
  usual = view_to_fit(pattern, usual_size, usual_size)
  is_enlarged =
    pattern.sections.any(section => section.patches.any(patch => usual.target(patch).is_thin()))
  view = if is_enlarged {
    width = hundredths(paper.width) - 2.0 * margin
    view_to_fit(pattern, width, hundredths(paper.height) - heading_height - 2.0 * margin)
  } else {
    usual
  }

  var shapes = List<Html>(), unlabeled = List<Size>()
  for index, section in pattern.sections {
    var has_label = false
    for patch in section.patches {
      shapes.push(patch_part(view.outline(patch), tints[index % tints.size]))
      target = view.target(patch)
      if not target.is_thin() {
        shapes.push(label_part(target.label_inside()))
        has_label = true
      }
    }

    if not has_label { unlabeled.push(index) }
  }

  edges = with_margins(F64(pattern.width) * view.down, F64(pattern.height) * view.down)
  FrontView { figure: Figure { edges, shapes }, is_enlarged, unlabeled }
}

// Shows the whole block as it was drawn, as large as fits this width and height.
fn view_to_fit(pattern: Pattern, width: F64, height: F64) -> View {
  scale = min(width / F64(pattern.width), height / F64(pattern.height))
  View { origin: Point { x: pattern.width, y: 0 }, across: -scale, down: scale }
}
