// Reads a saved page back, and measures it as a ruler would measure the printed paper.
import html
import ./foundation { Foundation }
import ./page { Inches }
import ./pattern { Pattern }

// Inches from a picture's origin.
pub data Place { x: F64, y: F64 }

pub data Shape { corners: List<Place>, fill: Text, line_color: Text, line_width: F64 }

// The place is the middle of the text's baseline.
pub data Label { text: Text, place: Place, size: F64 }

pub data Line { from: Place, to: Place, width: F64, is_dotted: Bool }

pub data Dot { center: Place, radius: F64 }

pub data Cross { center: Place, arm: F64, color: Text }

// The shapes are in the order they're painted. The caption has the paragraphs above the picture, as
// far back as a section's heading or another picture. The top left, width and height are as
// printed, and what's drawn is as it was before any turn.
pub data Picture {
  heading: Text?,
  caption: List<Text>,
  top_left: Place,
  width: F64,
  height: F64,
  has_round_joins: Bool,
  is_turned: Bool = false,
  shapes: List<Shape> = [],
  labels: List<Label> = [],
  lines: List<Line> = [],
  dots: List<Dot> = [],
  crosses: List<Cross> = [],
}

pub data Printout {
  pictures: List<Picture> = [],
  headings: List<Text> = [],
  steps: List<Text> = [],
}

// The page rounds its numbers to a ten-thousandth of an inch. The second term only counts on a page
// that's thousands of miles wide, where an F64 runs out of digits.
pub fn tolerance_at(length: F64) -> F64 { 0.0002 + 1.0e-14 * length }

pub fn is_near(first: F64, second: F64) -> Bool { (first - second).abs() <= tolerance_at(first) }

pub fn Printout.new(page: Str) -> Printout {
  var printout = Printout {}, units_per_inch = 1.0, is_centered = false, caption = List<Text>()
  tokens = html.tokens(page)
  for index, token in tokens {
    if token == :end("g") and tokens[index + 2] != :end("svg") { panic("a part isn't turned") }
    :start(tag) = token else continue
    match tag.name[..] {
      "h2" => {
        printout.headings.push(text_at(tokens[index + 1..]))
        caption.clear()
      }
      "p" => caption.push(text_at(tokens[index + 1..]))
      "li" => printout.steps.push(text_at(tokens[index + 1..]))
      "svg" => {
        (top_left, scale) = view_of(tag)
        picture = Picture {
          heading: printout.headings.last(),
          caption: replace(edit caption, []),
          top_left,
          width: inches(tag, "width"),
          height: inches(tag, "height"),
          has_round_joins: tag.get("stroke-linejoin") == "round",
        }

        units_per_inch = scale
        is_centered = tag.get("text-anchor") == "middle"
        printout.pictures.push(picture)
      }
      "g" => {
        if tag.get("transform") != "rotate(90)" { panic("that isn't a quarter turn") }
        if not printout.latest().shapes.is_empty() { panic("a part isn't turned") }
        printout.latest().is_turned = true
      }
      "polygon" | "rect" => {
        if not printout.latest().lines.is_empty() { panic("a shape is painted over a pointer") }
        if not printout.latest().crosses.is_empty() { panic("a shape is painted over a cross") }
        printout.latest().shapes.push(shape_of(tag, units_per_inch))
      }
      "path" => {
        if not printout.latest().labels.is_empty() { panic("a cross is painted over a label") }
        printout.latest().crosses.push(cross_of(tag, units_per_inch))
      }
      "line" => printout.latest().lines.push(line_of(tag, units_per_inch))
      "circle" => printout.latest().dots.push(Dot {
        center: place_of(tag, "cx", "cy", units_per_inch),
        radius: number(tag, "r") / units_per_inch,
      })
      "text" => {
        if not is_centered { panic("a label isn't centered on its place") }
        printout.latest().labels.push(Label {
          text: text_at(tokens[index + 1..]),
          place: place_of(tag, "x", "y", units_per_inch),
          size: number(tag, "font-size") / units_per_inch,
        })
      }
      else => {}
    }
  }

  printout
}

// Returns how far from the picture's top left a place is printed. SVG's turn takes x,y to -y,x.
pub fn Picture.on_paper(self, place: Place) -> Place {
  (x, y) = if @is_turned { (-place.y, place.x) } else { (place.x, place.y) }
  Place { x: x - @top_left.x, y: y - @top_left.y }
}

pub fn Printout.sheets_of(self, letter: Str) -> List<Picture> {
  @pictures.filter(picture => picture.heading == "Section {letter}")
}

fn Printout.latest(self) -> edit Picture { @pictures[@pictures.size - 1] }

// Returns the picture's top left, and how many of its units make an inch. That's a whole number, so
// a place reads exactly the same on every sheet.
fn view_of(svg: html.Tag) -> (Place, F64) {
  [left, top, width, height] = attribute(svg, "viewbox").words().map(word => float(word))
    else panic("a view box has four numbers")
  scale = (width / inches(svg, "width")).round()
  if not is_near(width / scale, inches(svg, "width"))
      or not is_near(height / scale, inches(svg, "height")) {
    panic("the view box stretches its picture")
  }

  (Place { x: left / scale, y: top / scale }, scale)
}

fn place_of(tag: html.Tag, x: Str, y: Str, units_per_inch: F64) -> Place {
  Place { x: number(tag, x) / units_per_inch, y: number(tag, y) / units_per_inch }
}

fn line_of(tag: html.Tag, units_per_inch: F64) -> Line {
  dashes = (tag.get("stroke-dasharray") else "").words().map(word => float(word))
  Line {
    from: place_of(tag, "x1", "y1", units_per_inch),
    to: place_of(tag, "x2", "y2", units_per_inch),
    width: line_width(tag) / units_per_inch,
    is_dotted: dashes is [dash, gap] and 0.0 < dash <= line_width(tag) < gap,
  }
}

fn cross_of(tag: html.Tag, units_per_inch: F64) -> Cross {
  path = attribute(tag, "d")
  ["M", left, y, "h", width, "M", x, top, "v", height] =
    path.words().list() else panic("not a cross")
  arm = float(width) / 2.0
  if height != width
      or not is_near(float(x) - float(left), arm)
      or not is_near(float(y) - float(top), arm) {
    panic("a cross's arms are uneven")
  }

  Cross {
    center: Place { x: float(x) / units_per_inch, y: float(y) / units_per_inch },
    arm: arm / units_per_inch,
    color: attribute(tag, "stroke"),
  }
}

// The defaults here and for a shape's colors are SVG's.
fn line_width(tag: html.Tag) -> F64 {
  if tag.get("stroke") is none { 0.0 } else { float(tag.get("stroke-width") else "1") }
}

fn shape_of(tag: html.Tag, units_per_inch: F64) -> Shape {
  corners = if tag.name == "rect" {
    width = number(tag, "width")
    height = number(tag, "height")
    [(0.0, 0.0), (width, 0.0), (width, height), (0.0, height)].map(corner => corner)
  } else {
    attribute(tag, "points").words().map(word => {
      (x, some(y)) = word.cut(',') else panic("not a point")
      (float(x), float(y))
    })
  }

  Shape {
    corners: corners.map(((x, y)) => Place { x: x / units_per_inch, y: y / units_per_inch }),
    fill: tag.get("fill") else "black",
    line_color: tag.get("stroke") else "none",
    line_width: line_width(tag) / units_per_inch,
  }
}

fn text_at(tokens: [html.Token]) -> Text {
  var text = ""
  for token in tokens {
    :text(piece) = token else break
    text.add(piece)
  }

  text
}

fn attribute(tag: html.Tag, name: Str) -> Text { tag.get(name) else panic("no {name}") }

fn number(tag: html.Tag, name: Str) -> F64 { float(attribute(tag, name)) }

fn inches(tag: html.Tag, name: Str) -> F64 {
  float(attribute(tag, name).strip_suffix("in") else panic("{name} isn't in inches"))
}

fn float(text: Str) -> F64 { text.to_float() else panic("not a number: {text}") }

// Each section's picture, upright and in one piece, as it would be on paper that's large enough.
pub fn whole_pictures(pattern: Pattern, finished_width: Inches) -> List<Picture> {
  scale = F64(finished_width.units) / 1000.0 * 100.0 / F64(pattern.width)
  pattern.sections.map(
    section => Printout.new(Foundation.new(section, scale).figure([]).svg().text()).pictures[0]
  )
}

pub fn outlines_in(picture: Picture) -> List<List<Place>> {
  picture.shapes.filter(shape => shape.line_color == "black").map(shape => shape.corners)
}
