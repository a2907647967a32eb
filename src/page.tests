import ./block { Block, Length }
import ./drawing
import ./fixtures { house, pattern_of }
import ./measuring { box_of, depth_in, shrunk_label, six_points }
import ./pattern { letter_of }
import ./plan { Plan }
import ./printout { Label, Picture, Place, Printout, Shape, is_near, tolerance_at, whole_pictures }
import ./samples { slashed_block }
import ./search { find_plan }
import ./units { draw_units }

fn page_for(text: Str, finished_width: Inches, paper: Paper = :letter) -> Text {
  Page.new(pattern_of(drawing.parse(text)), finished_width, paper).html.into_text()
}

const flag = "block 4 2\n<red>: 0,0 1,0 0,2\nblue & white: 1,0 4,0 4,2 0,2"

test "a pattern is mirrored, at its true size, with a quarter inch all round" {
  section = page_for(flag, 8, :tabloid).cut_text("<h2>Section A").1 else panic("it has a section")
  expect section.contains(`width="8.5600in" height="4.5600in" viewBox="0 0 856.00 456.00"`)

  red = `<polygon points="828.00,28.00 628.00,28.00 828.00,428.00"`
  expect section.contains(red + ` fill="white"`)
  expect section.contains(red + ` fill="none" stroke="#ccc" stroke-width="50"`)
}

test "the front view is the right way round" {
  expect page_for(flag, 8).contains(`<polygon points="28.00,28.00 103.00,28.00 28.00,178.00"`)
}

test "the front view tints the house's patches by their section" {
  front = Printout.new(page_for(house, 6)).pictures[0]
  for first, one in front.shapes {
    for second, other in front.shapes {
      expect (one.fill == other.fill)
        == (front.labels[first].text[0] == front.labels[second].text[0])
    }
  }
}

test "names are escaped" {
  expect page_for(flag, 6).contains("Sew in this order: A1 &lt;red&gt;, A2 blue &amp; white.")
}

test "only a block of several sections has a joining order" {
  expect page_for(house, 6)
    .contains("<li>Sew C to D.</li>\n<li>Sew B to C-D.</li>\n<li>Sew A to B-D.</li>")
  expect not page_for(flag, 6).contains("Joining order")
}

test "the bar that checks the printer is one inch long" {
  bar = Printout.new(page_for(flag, each(1, 6, 20))).pictures[1]
  expect bar.width == 1.0
  expect bar.shapes.map(shape => shape.corners.map(corner => corner.x)) == [[0.0, 1.0, 1.0, 0.0]]
  expect bar.shapes[0].fill == "black" and bar.shapes[0].corners[2].y == bar.height
}

test "a label is in the middle of its patch, and large enough to read" {
  page = page_for(flag, 8)
  expect page.contains(`<text x="761.33" y="166.93" font-size="16.00">A1</text>`)
  expect page.contains(`<text x="378.00" y="233.60" font-size="16.00">A2</text>`)
}

test "a label whose size is just between two printed values keeps the one that it has had" {
  halves = "block 4 3\na: 0,0 4,0 0,3\nb: 4,0 4,3 0,3"
  expect page_for(halves, 0.345).count(`font-size="8.63"`) == 2
}

// The space between a picture's edge and its patches, in inches.
const blank_edge = 0.28

// Where the patches of the drawing belong on paper, at this many inches to a square. This works
// from the drawing, and not from the Pattern.
fn outlines_on_paper(
  block: Block,
  ids: [Size],
  scale: F64,
  is_mirrored: Bool,
) -> List<List<Place>> {
  outlines = ids.map(
    id => block.patches[id].outline.corners.map(
      corner => (if is_mirrored { -corner.x } else { corner.x }, corner.y)
    )
  )

  corners = outlines.flat_map(outline => outline)
  left = corners.map(corner => corner.0).min() else panic("it has corners")
  top = corners.map(corner => corner.1).min() else panic("it has corners")
  outlines.map(outline => outline.map(((x, y)) => Place {
    x: blank_edge + F64(x - left) * scale,
    y: blank_edge + F64(y - top) * scale,
  }))
}

fn follows(shape: Shape, outline: [Place]) -> Bool {
  shape.corners.size == outline.size and every index, corner in shape.corners {
    is_near(corner.x, outline[index].x) and is_near(corner.y, outline[index].y)
  }
}

fn fits_in(label: Label, outline: [Place]) -> Bool {
  tolerance = tolerance_at(outline.sum(corner => corner.x + corner.y))
  box_of(label, :usual_ink).all(corner => depth_in(outline, corner) >= -tolerance)
}

// The patches are the last shapes to be painted, so that nothing covers a sewing line.
fn expect_patches(picture: Picture, outlines: [List<Place>], labels: [Text]) {
  expect picture.labels.map(label => label.text) == labels
  for index, shape in picture.shapes.last_items(outlines.size) {
    expect follows(shape, outlines[index])
    expect shape.fill != "none" and shape.line_color == "black" and is_near(shape.line_width, 0.01)
  }
}

// This holds for a section with no pointers. labels.tests has the others.
fn expect_labels_inside(picture: Picture, outlines: [List<Place>]) {
  for index, label in picture.labels { expect fits_in(label, outlines[index]) }

  expect_usual_margins(picture, outlines)
}

fn expect_usual_margins(picture: Picture, outlines: [List<Place>]) {
  expect picture.top_left == Place { x: 0.0, y: 0.0 }
  corners = outlines.flat_map(outline => outline)
  expect corners.map(corner => corner.x).max() is some(right)
    and is_near(picture.width, right + blank_edge)
  expect corners.map(corner => corner.y).max() is some(bottom)
    and is_near(picture.height, bottom + blank_edge)
}

// The allowance is the outer half of a thick line, and none of it may fall outside the picture. A
// pointed join would reach farther than a quarter inch.
fn expect_allowances(picture: Picture, outlines: [List<Place>]) {
  expect picture.shapes.size == 2 * outlines.size and picture.has_round_joins
  for index, outline in outlines {
    band = picture.shapes[index]
    expect follows(band, outline) and is_near(band.line_width, 0.5)
    for corner in band.corners {
      Place { x, y } = picture.on_paper(corner)
      expect x >= 0.25 and x + 0.25 <= picture.width + tolerance_at(x)
      expect y >= 0.25 and y + 0.25 <= picture.height + tolerance_at(y)
    }
  }
}

// A page gives a size to a ten-thousandth of an inch.
fn is_legible(size: F64) -> Bool { (size * 10_000.0).round() / 10_000.0 >= six_points }

// A patch on the front view, with the label that it would have, however small.
data FrontPatch { section: Int, outline: List<Place>, label: Text, size: F64 }

fn front_patches(block: Block, plan: Plan, scale: F64) -> List<FrontPatch> {
  all_ids = List.filled_by(block.patches.size, id => Size(id))
  outlines = outlines_on_paper(block, all_ids, scale, is_mirrored: false)
  var patches = List<FrontPatch>()
  for index, section in plan.sections {
    for at, id in section.patches {
      label = "{letter_of(index)}{at + 1}"
      size = shrunk_label(label, outlines[id]).size
      patches.push(FrontPatch { section: index, outline: outlines[id], label, size })
    }
  }

  patches
}

fn line_for(letter: Str, block: Block, ids: [Size]) -> Text {
  corners = ids.flat_map(id => block.patches[id].outline.corners)
  across = corners.map(corner => corner.x).sorted()
  down = corners.map(corner => corner.y).sorted()
  last = corners.size - 1
  "Section {letter} is too small to label here. "
    + "It lies between {across[0]},{down[0]} and {across[last]},{down[last]} in your drawing."
}

fn expect_front_view(printout: Printout, block: Block, plan: Plan, paper: Paper) {
  picture = printout.pictures[0]
  expect picture.labels.all(label => label.size >= six_points)

  // It's three inches along its longer side, unless a label would be too small.
  usual_scale = 3.0 / F64(max(block.width, block.height))
  large_scale = min(
    (F64(paper.width) / 10_000.0 - 2.0 * blank_edge) / F64(block.width),
    (F64(paper.height) / 10_000.0 - 2.0 - 2.0 * blank_edge) / F64(block.height),
  )
  is_enlarged = front_patches(block, plan, usual_scale).any(patch => not is_legible(patch.size))
  expect picture.caption.any(line => line.contains("isn't for sewing on")) == is_enlarged
  expect not picture.is_turned

  patches = front_patches(block, plan, if is_enlarged { large_scale } else { usual_scale })
  outlines = patches.map(patch => patch.outline)
  labeled = patches.filter(patch => is_legible(patch.size))
  expect picture.shapes.size == block.patches.size
  expect_patches(picture, outlines, labeled.map(patch => patch.label))
  expect_usual_margins(picture, outlines)
  for index, label in picture.labels {
    expect fits_in(label, labeled[index].outline) and is_near(label.size, labeled[index].size)
  }

  // A section has a line just if it has no label. One more paragraph comes before the next picture.
  var lines = List<Text>()
  for index, section in plan.sections {
    if labeled.all(patch => patch.section != index) {
      lines.push(line_for(letter_of(index), block, section.patches))
    }
  }

  below = printout.pictures[1].caption
  expect below[..below.size - 1] == lines
}

// tiling.tests shows that a page's sheets are cut from these pictures, and when it's refused.
fn expect_true_page(block: Block, finished_width: Inches) {
  plan = find_plan(block).plan
  pattern = Pattern.new(block, plan)
  pictures = whole_pictures(pattern, finished_width)

  scale = F64(finished_width.units) / 1000.0 / F64(block.width)
  var orders = List<Text>()
  for index, section in plan.sections {
    letter = pattern.sections[index].letter
    labels = List.filled_by(section.patches.size, at => "{letter}{at + 1}")
    outlines = outlines_on_paper(block, section.patches, scale, is_mirrored: true)
    picture = pictures[index]
    expect_patches(picture, outlines, labels)
    expect_allowances(picture, outlines)
    if picture.lines.is_empty() { expect_labels_inside(picture, outlines) }

    order =
      List.filled_by(labels.size, at => "{labels[at]} {block.patches[section.patches[at]].name}")
    orders.push("Sew in this order: {order.join(", ")}.")
  }

  saved = Page.new(pattern, finished_width, :letter) catch TooManySheets(_) { return }
  printout = Printout.new(saved.html.text())
  for index, section in pattern.sections {
    expect printout.headings[index] == "Section {section.letter}"
    expect printout.sheets_of(section.letter)[0].caption.has(orders[index])
  }

  expect_front_view(printout, block, plan, :letter)
  expect printout.steps == pattern.joins.map(join => "Sew {join.first} to {join.second}.")
}

test "the house's page measures true, though its sections aren't at the top left" {
  expect_true_page(drawing.parse(house), each(0.5, 6, 7.125, 48))
}

test "a picture whose size is a tie for rounding isn't scaled" {
  expect_true_page(slashed_block(31_050, 1_000_000, 0), 0.001)
}

test "any block's page measures true" (
  width: Length,
  height: Length,
  seed: u64,
  finished_width: Inches,
) {
  expect_true_page(slashed_block(width, height, seed), finished_width)
}

fn expect_findable_sections(block: Block, paper: Paper) {
  plan = find_plan(block).plan
  saved = Page.new(Pattern.new(block, plan), 0.001, paper) catch TooManySheets(_) { return }
  expect_front_view(Printout.new(saved.html.text()), block, plan, paper)
}

test "every section can be found on any block's front view" (
  width: Length,
  height: Length,
  seed: u64,
  paper: Paper,
) {
  expect_findable_sections(slashed_block(width, height, seed), paper)
}

// These have all their labels, some or none, and the longer ones have sections after Z.
test "every section can be found on a border's front view" {
  (columns, rows) = each((1, 1), (4, 4), (30, 1), (1, 30), (1, 120))
  border = drawing.parse(draw_units(columns, rows, (_, _) => :diamond))
  expect_findable_sections(border, each(Paper.all))
}

test "a width of exactly 1 is an inch, and any other is inches" {
  thousandths = each(1, 10, 100, 999, 1000, 1001, 1100, 2000, 10_000, 11_000, 21_000)
  page = page_for(flag, Inches.units(thousandths))
  expect page.contains(if thousandths == 1000 { "finishes 1 inch wide" } else { " inches wide" })
}

test "a turned pattern is still mirrored, and has its top at the right" {
  picture = Printout.new(page_for(flag, 8)).pictures[2]
  expect picture.width == 4.56 and picture.height == 8.56
  expect picture.caption[0] == "This section is turned a quarter turn clockwise."

  red = picture.shapes[2].corners.map(corner => picture.on_paper(corner))
  expect red.map(corner => "{corner.x.to_fixed(4)},{corner.y.to_fixed(4)}")
    == ["4.2800,8.2800", "4.2800,6.2800", "0.2800,8.2800"]
}

test "each sheet of a divided section has its own piece of paper, and half an inch for its caption" {
  page = page_for(flag, 12)
  expect page.count(`<div class="sheet"><p>Section A, sheet `) == 2
    and page.count("</svg></div>") == 2
  expect page.contains(`.sheet { break-before: page; break-after: page; break-inside: avoid }`)
  expect page.contains(`.sheet p { margin: 0; height: 0.5in;`)
}
