import ./fixtures { patches_of, pinwheel, points }
import ./geometry { Point }
import ./samples { Sample, is_convex }
import ./search { find_plan }
import ./splitting { reaches_right, scaled, split }

test "a pinwheel is freed by splitting one strip" {
  expect explain(pinwheel(), [BitSet.of([0, 1, 2, 3, 4])]) == """
    this block can't be sewn with straight seams alone
    No straight line divides these patches: "p0", "p1", "p2", "p3", "p4"
      Try splitting "p2" along the line through 2,0 and 2,2.
    """
}

test "an inside corner is pointed out" {
  block = Block.new(2, 2, patches_of(["0,0 2,0 2,1 1,1 1,2 0,2", "1,1 2,1 2,2 1,2"]))
  expect explain(block, [BitSet.of([0, 1])]) == """
    this block can't be sewn with straight seams alone
    No straight line divides these patches: "p0", "p1"
      "p0" has an inside corner at 1,1, so it has to be split.
      Try splitting "p0" along the line through 1,1 and 1,2.
    """
}

// Four triangles, from the sides of the block to one point.
fn envelope(width: Int, height: Int, x: Int, y: Int) -> Block {
  rim: List<Text> = ["0,0", "{width},0", "{width},{height}", "0,{height}", "0,0"]
  outlines = List.filled_by(4, at => "{rim[at]} {rim[at + 1]} {x},{y}")
  Block.new(width, height, patches_of(outlines.map(outline => outline[..])))
}

test "a split that ends between the grid's lines says how to enlarge the drawing" {
  expect explain(envelope(4, 4, 2, 3), [BitSet.of([0, 1, 2, 3])]).lines()[2..] == [
    `  Try splitting "p2" along the line through 2,3 and 4,0.`,
    "  That needs a corner between grid lines, so first multiply the size and every point by 3.",
  ]
}

// What the message says about one group.
data Advice {
  group: List<Size>,
  inside_corners: List<(Size, Point)>,
  blockers: List<Size>,
  line: Segment,
  factor: Int?,  // how many times larger to draw the block, or none if that's said not to help
}

// A sample's patches are named p0, p1 and so on.
fn ids_in(sentence: Str) -> List<Size> {
  sentence.split('"').filter_map(word => Size.of(try (try word.strip_prefix("p")).to_int()))
}

fn points_in(sentence: Str) -> List<Point> {
  words = sentence.words().map(word => word.trim_chars(ascii_set(".,")))
  points(words.filter(word => word.has(',')).join(" "))
}

fn last_number_in(sentence: Str) -> Int? { (try sentence.words().last()).trim_suffix(".").to_int() }

fn advice_for(block: Block) -> List<Advice> {
  _ = find_plan(block) catch e {
    paragraphs = explain(block, e.tangles).split_text("No straight line divides").list()
    return paragraphs[1..].map(paragraph => {
      (splitting, enlarging) = paragraph.cut_text("\n  That needs a corner")
      lines = splitting.lines()
      last = lines[lines.size - 1]
      [from, to] = points_in(last) else panic("a line goes through two points")
      Advice {
        group: ids_in(lines[0]),
        inside_corners: lines[1..lines.size - 1].map(line => (ids_in(line)[0], points_in(line)[0])),
        blockers: ids_in(last),
        line: Segment { from, to },
        factor: if enlarging is some(sentence) { last_number_in(sentence) } else { 1 },
      }
    })
  }

  []
}

fn expect_splitting_divides(sample: Sample, advice: Advice) {
  parts = split(sample, advice.blockers, advice.line)
  redrawn = Sample {
    width: 2 * sample.width,
    height: 2 * sample.height,
    outlines: parts.map(part => part.outline),
  }

  // Each patch that's named is in the group, and has parts on both sides of the line.
  expect advice.blockers.size > 0
  for id in advice.blockers {
    expect advice.group.has(id)
    expect [false, true].all(side => parts.any(part => part.origin == id and part.is_right == side))
  }

  // Whatever is still stuck there lies to one side of the line.
  for later in advice_for(redrawn.block()) {
    stuck = later.group.map(id => parts[id])
    if stuck.any(part => advice.group.has(part.origin)) {
      expect stuck.all(part => advice.group.has(part.origin) and part.is_right == stuck[0].is_right)
    }
  }
}

fn expect_fewest_splits(sample: Sample, advice: Advice) {
  outlines = advice.group.map(id => sample.outlines[id])
  steps = outlines.flat_map(outline => outline)
  seams = steps.filter(step => steps.has(step.reversed()))
  expect seams.any(seam => advice.line.covers(seam))

  counts = seams.map(
    seam => outlines.count(
      outline => reaches_right(outline, seam) and reaches_right(outline, seam.reversed())
    )
  )
  expect counts.min() == advice.blockers.size
}

fn expect_inside_corners(sample: Sample, advice: Advice) {
  expect advice.inside_corners.map(((id, _)) => id)
    == advice.group.filter(id => not is_convex(sample.outlines[id]))
  for (id, corner) in advice.inside_corners {
    outline = sample.outlines[id]
    expect outline.any(
      step => step.to == corner
        and outline.any(next => next.from == corner and step.side_of(next.to) < 0)
    )
  }
}

// Walks along each side that the line crosses, and looks for a point of the grid that's on both.
fn can_be_drawn(block: Block, advice: Advice, factor: Int) -> Bool {
  line = scaled(advice.line, factor)
  advice.blockers.flat_map(id => block.patches[id].outline.sides()).all(side => {
    Segment { from, to } = scaled(side, factor)
    steps = (to.x - from.x).gcd(to.y - from.y)
    line.side_of(from).sign() == line.side_of(to).sign() or any step in 0..=steps {
      line.side_of(Point {
        x: from.x + (to.x - from.x) / steps * step,
        y: from.y + (to.y - from.y) / steps * step,
      }) == 0
    }
  })
}

fn expect_least_factor(block: Block, advice: Advice) {
  factor = advice.factor else panic("a small block can be enlarged")
  for tried in 1..=factor {
    expect can_be_drawn(block, advice, tried) == (tried == factor)
  }
}

fn check_advice(sample: Sample) -> List<Advice> {
  block = sample.block()
  all = advice_for(block)
  for advice in all {
    expect_least_factor(block, advice)
    expect_splitting_divides(sample, advice)
    expect_fewest_splits(sample, advice)
    expect_inside_corners(sample, advice)
  }

  all
}

test "splitting as suggested divides the group, and no seam needs fewer splits" (seed: u64) {
  _ = check_advice(Sample.new(seed, max_patches: 10))
  _ = check_advice(Sample.large(seed))
}

test "the samples include slanting lines, and groups with no inside corner" {
  set_time_limit(120s)
  var all = List<Advice>()
  for seed in 0..300 {
    all.append(check_advice(Sample.new(u64(seed), max_patches: 10)))
    all.append(check_advice(Sample.large(u64(seed))))
  }

  expect all.count(
    advice => advice.line.from.x != advice.line.to.x and advice.line.from.y != advice.line.to.y
  ) >= 10
  expect all.count(advice => advice.inside_corners.is_empty()) >= 10
}

// One split is enough for the random samples.
test "a pinwheel of wide arms is divided by splitting every strip of one" {
  strips = each(1, 2, 5)
  expect check_advice(Sample.striped_pinwheel(strips)).map(advice => advice.blockers.size)
    == [strips]
}

test "of a pinwheel's unequal arms, the one of the fewest strips is split" {
  counts = [each(2, 3, 6), each(2, 3, 6), each(2, 3, 6), each(2, 3, 6)]
  var outlines: List<Text> = ["6,6 7,6 7,7 6,7"]
  for turns, count in counts {
    depth = 6 / count
    for strip in 0..count {
      top = strip * depth
      var corners = points("0,{top} 7,{top} 7,{top + depth} 0,{top + depth}")
      for _ in 0..turns { corners = corners.map(at => Point { x: 13 - at.y, y: at.x }) }
      outlines.push(corners.map(corner => "{corner}").join(" "))
    }
  }

  [advice] = advice_for(Block.new(13, 13, patches_of(outlines.map(outline => outline[..]))))
    else panic("a pinwheel is one tangle")
  expect counts.min() == advice.blockers.size
}

type Inner = Int where 1 <= it <= 8

test "a split at any slope can be drawn at the size that's given, and at no smaller one" (
  x: Inner,
  y: Inner,
  bends: [Inner; 4],
) {
  zigzag = List.filled_by(4, at => "{bends[at]},{3 * at}").join(" ")
  halves: List<Text> = ["0,0 {zigzag} 0,9", "9,0 {zigzag} 9,9"]
  torn = Block.new(9, 9, patches_of(halves.map(half => half[..])))
  for block in [envelope(9, 9, x, y), torn] {
    for advice in advice_for(block) { expect_least_factor(block, advice) }
  }
}

test "a drawing is never to be enlarged past the limit on its size" {
  (length, fits) = each((333_333, true), (333_334, false))
  (width, height, rest) =
    each((length, 4, "4,0 {length},0 {length},4 4,4"), (4, length, "0,4 4,4 4,{length} 0,{length}"))
  block = Block.new(width, height, envelope(4, 4, 2, 3).patches + patches_of([rest[..]]))
  expect advice_for(block)[0].factor == if fits { 3 } else { none }
}
