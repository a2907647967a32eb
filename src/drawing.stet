// Reads a drawing, which is the text form of a block:
//
//   block 4 2            # its width and height, in squares
//   goose: 0,2 2,0 4,2   # a patch's name and its corners
import system
import unicode
import ./block { Block, Length, LooseEdge, Misfit, Patch }
import ./geometry { Coordinate, Point, max_coordinate }
import ./polygon { Polygon }

pub data DrawingError { message: Text }

pub fn parse(bytes: [u8]) -> Block {
  text = bytes.utf8() else fail DrawingError { message: "the drawing isn't UTF-8 text" }

  var size: (Length, Length)? = none, patches = List<Patch>(), names = Set<Text>()
  for index, whole_line in text.trim_prefix("\u{feff}").lines() {
    line = unicode.trim(whole_line.cut('#').0)
    if line.is_empty() { continue }

    {
      if size is none {
        size = parse_size(line)
      } else {
        patch = parse_patch(line)
        if not names.add(patch.name) { refuse("there's already a patch named \"{patch.name}\"") }
        patches.push(patch)
      }
    } catch e {
      // The message may quote the line, so its control characters are escaped.
      refuse("line {index + 1}: {system.unquoted_line(e.message)}")
    }
  }

  (width, height) = size else fail DrawingError { message: "the drawing is empty" }
  if patches.is_empty() { refuse("the drawing has no patches") }
  Block.new(width, height, patches) catch misfit { refuse(describe_misfit(misfit)) }
}

fn refuse(message: Str) -> never { fail DrawingError { message } }

fn parse_size(line: Str) -> (Length, Length) {
  ["block", width, height] = line.words().list()
    else refuse("expected the block's width and height first, as in \"block 4 4\"")
  (parse_length(width), parse_length(height))
}

fn parse_length(word: Str) -> Length {
  if word.to_int() is some(number) and Length.of(number) is some(length) { return length }
  refuse("\"{word}\" isn't a whole number from 1 to {max_coordinate}")
}

fn parse_patch(line: Str) -> Patch {
  (label, some(corners)) =
    line.cut(':') else refuse("expected a patch's name and corners, as in \"roof: 0,2 2,0 4,2\"")
  name = unicode.trim(label)
  if name.is_empty() { refuse("the patch has no name") }
  if name.chars.any(char => char.is_unsafe_to_print()) {
    refuse("the patch's name has a character that can't be printed")
  }

  var points = List<Point>()
  for word in corners.words() {
    points.push(
      parse_point(word) else refuse(
        "\"{word}\" isn't a corner such as 3,4, with whole numbers from 0 to {max_coordinate}"
      )
    )
  }

  outline = Polygon.new(points) catch e { refuse("\"{name}\" {e.message}") }
  Patch { name, outline }
}

fn parse_point(word: Str) -> Point? {
  (x, some(y)) = word.cut(',') else return none
  Point { x: try Coordinate.of(try x.to_int()), y: try Coordinate.of(try y.to_int()) }
}

fn describe_misfit(misfit: Misfit) -> Text {
  match misfit {
    :outside(name, corner) => "\"{name}\" has a corner outside the block, at {corner}"
    :overlap(first, second, along) => "\"{first}\" and \"{second}\" overlap, from {along}"
    :unmatched(edges) => "the patches leave a gap or overlap, since no patch lies against:\n"
      + edges.map(edge => describe_loose_edge(edge)).join("\n")
  }
}

fn describe_loose_edge(edge: LooseEdge) -> Text {
  owner = if edge.name is some(name) { "\"{name}\"" } else { "the block" }
  "  the edge of {owner} from {edge.segment}"
}
