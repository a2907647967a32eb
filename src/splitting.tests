// Splits patches of a sample along a line, as a quilter would on being told to.
import ./fixtures { segment }
import ./geometry { Point, Segment }
import ./samples { Sample, merge }

// `origin` is the patch that it came from.
pub data Part { origin: Size, outline: List<Segment>, is_right: Bool }

// Diagonals cross in the middle of a square, so the parts are drawn at twice the size. A patch with
// an inside corner may fall into more than two.
pub fn split(sample: Sample, ids: [Size], line: Segment) -> List<Part> {
  var parts = List<Part>()
  for origin, outline in sample.outlines {
    if not ids.has(origin) {
      parts.push(Part {
        origin,
        outline: outline.map(step => scaled(step, 2)),
        is_right: reaches_right(outline, line),
      })

      continue
    }

    quarters = quarters_inside(sample, outline)
    for is_right in [false, true] {
      half = quarters.filter(quarter => reaches_right(quarter, scaled(line, 2)) == is_right)
      parts.append(merge_all(half).map(merged => Part { origin, outline: merged, is_right }))
    }
  }

  parts
}

pub fn reaches_right(outline: [Segment], line: Segment) -> Bool {
  outline.any(step => line.side_of(step.from) > 0)
}

pub fn scaled(step: Segment, factor: Int) -> Segment {
  segment(step.from.x * factor, step.from.y * factor, step.to.x * factor, step.to.y * factor)
}

// Both diagonals cut each square into four triangles.
fn quarters_inside(sample: Sample, outline: [Segment]) -> List<List<Segment>> {
  large = outline.map(step => scaled(step, 6))
  var quarters = List<List<Segment>>()
  for x in 0..sample.width {
    for y in 0..sample.height {
      middle = Point { x: 2 * x + 1, y: 2 * y + 1 }
      for step in [
        segment(x, y, x + 1, y),
        segment(x + 1, y, x + 1, y + 1),
        segment(x + 1, y + 1, x, y + 1),
        segment(x, y + 1, x, y),
      ] {
        Segment { from, to } = scaled(step, 2)
        if encloses(large, Point { x: from.x + to.x + middle.x, y: from.y + to.y + middle.y }) {
          quarters.push([
            Segment { from, to },
            Segment { from: to, to: middle },
            Segment { from: middle, to: from },
          ])
        }
      }
    }
  }

  quarters
}

fn encloses(outline: [Segment], point: Point) -> Bool {
  crossed = outline.count(
    step => (step.from.y > point.y) != (step.to.y > point.y)
      and (step.side_of(point) > 0) == (step.to.y > step.from.y)
  )
  crossed % 2 == 1
}

fn merge_all(take outlines: List<List<Segment>>) -> List<List<Segment>> {
  var finished = List<List<Segment>>()
  while outlines.pop() is some(outline) {
    if outlines.find_where(other => merge(outline, other) is not none) is some(index) {
      outlines[index] = merge(outline, outlines[index]) else panic("they merge")
    } else {
      finished.push(outline)
    }
  }

  finished
}
