// Reads a saved page back, and measures it as a ruler would measure the printed paper.
import html

// Inches from the top left of a picture.
pub data Place { x: F64, y: F64 }

pub data Shape { corners: List<Place>, fill: Text, line_color: Text, line_width: F64 }

// The place is the middle of the text's baseline.
pub data Label { text: Text, place: Place, size: F64 }

// The shapes are in the order they're painted. The caption has the paragraphs above the picture, as
// far back as a section's heading or another picture.
pub data Picture {
  caption: List<Text>,
  width: F64,
  height: F64,
  has_round_joins: Bool,
  shapes: List<Shape> = [],
  labels: List<Label> = [],
}

pub data Printout {
  pictures: List<Picture> = [],
  headings: List<Text> = [],
  steps: List<Text> = [],
}

// The page rounds its numbers to a ten-thousandth of an inch. The second term only counts on a page
// that's thousands of miles wide, where an F64 runs out of digits.
pub fn tolerance_at(length: F64) -> F64 { 0.0002 + 1.0e-14 * length }

pub fn is_near(first: F64, second: F64) -> Bool { (first - second).abs() <= tolerance_at(first) }

pub fn Printout.new(page: Str) -> Printout {
  var printout = Printout {}, units_per_inch = 1.0, is_centered = false, caption = List<Text>()
  tokens = html.tokens(page)
  for index, token in tokens {
    :start(tag) = token else continue
    match tag.name[..] {
      "h2" => {
        printout.headings.push(text_at(tokens[index + 1..]))
        caption.clear()
      }
      "p" => caption.push(text_at(tokens[index + 1..]))
      "li" => printout.steps.push(text_at(tokens[index + 1..]))
      "svg" => {
        picture = Picture {
          caption: replace(edit caption, []),
          width: inches(tag, "width"),
          height: inches(tag, "height"),
          has_round_joins: tag.get("stroke-linejoin") == "round",
        }

        units_per_inch = scale_of(tag, picture)
        is_centered = tag.get("text-anchor") == "middle"
        printout.pictures.push(picture)
      }
      "polygon" | "rect" => printout.latest().shapes.push(shape_of(tag, units_per_inch))
      "text" => {
        if not is_centered { panic("a label isn't centered on its place") }
        printout.latest().labels.push(Label {
          text: text_at(tokens[index + 1..]),
          place: Place {
            x: number(tag, "x") / units_per_inch,
            y: number(tag, "y") / units_per_inch,
          },
          size: number(tag, "font-size") / units_per_inch,
        })
      }
      else => {}
    }
  }

  printout
}

fn Printout.latest(self) -> edit Picture { @pictures[@pictures.size - 1] }

fn scale_of(svg: html.Tag, picture: Picture) -> F64 {
  [left, top, width, height] = attribute(svg, "viewbox").words().map(word => float(word))
    else panic("a view box has four numbers")
  scale = width / picture.width
  if left != 0.0 or top != 0.0 or not is_near(height / scale, picture.height) {
    panic("the view box shifts or stretches its picture")
  }

  scale
}

fn shape_of(tag: html.Tag, units_per_inch: F64) -> Shape {
  corners = if tag.name == "rect" {
    width = number(tag, "width")
    height = number(tag, "height")
    [(0.0, 0.0), (width, 0.0), (width, height), (0.0, height)].map(corner => corner)
  } else {
    attribute(tag, "points").words().map(word => {
      (x, some(y)) = word.cut(',') else panic("not a point")
      (float(x), float(y))
    })
  }

  // These defaults are SVG's.
  line_width = if tag.get("stroke") is none { 0.0 } else { float(tag.get("stroke-width") else "1") }
  Shape {
    corners: corners.map(((x, y)) => Place { x: x / units_per_inch, y: y / units_per_inch }),
    fill: tag.get("fill") else "black",
    line_color: tag.get("stroke") else "none",
    line_width: line_width / units_per_inch,
  }
}

fn text_at(tokens: [html.Token]) -> Text {
  var text = ""
  for token in tokens {
    :text(piece) = token else break
    text.add(piece)
  }

  text
}

fn attribute(tag: html.Tag, name: Str) -> Text { tag.get(name) else panic("no {name}") }

fn number(tag: html.Tag, name: Str) -> F64 { float(attribute(tag, name)) }

fn inches(tag: html.Tag, name: Str) -> F64 {
  float(attribute(tag, name).strip_suffix("in") else panic("{name} isn't in inches"))
}

fn float(text: Str) -> F64 { text.to_float() else panic("not a number: {text}") }
