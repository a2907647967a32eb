import ./fixtures { four_patch, patches_of, segment }

const top = Section { patches: [0, 1], seams: [segment(1, 1, 1, 0)] }
const bottom = Section { patches: [2, 3], seams: [segment(1, 2, 1, 1)] }
const across = Join { start: 0, middle: 1, end: 2, seam: segment(0, 1, 2, 1) }

fn is_accepted(sections: [Section], joins: [Join]) -> Bool {
  Plan.checked(four_patch(), sections, joins) is not none
}

fn alone(id: PatchId) -> Section { Section { patches: [id], seams: [] } }

test "two rows that are joined are accepted" { expect is_accepted([top, bottom], [across]) }

test "a patch that's missing, repeated or unknown is refused" {
  expect not is_accepted([], [])
  expect not is_accepted([top], [])
  expect not is_accepted([top, top], [across])
  expect not is_accepted([top, Section { ..bottom, patches: [2, 4] }], [across])
}

test "a seam that's short, empty, reversed or in the wrong place is refused" {
  seam = each(segment(0, 1, 1, 1), segment(1, 1, 1, 1), segment(2, 1, 0, 1), segment(1, 2, 1, 0))
  expect not is_accepted([top, bottom], [Join { ..across, seam }])
}

test "a seam that runs past the border is refused" {
  expect not is_accepted([Section { ..top, seams: [segment(1, 2, 1, 0)] }, bottom], [across])
}

test "a patch that's set into a corner is refused" {
  seams = [segment(1, 1, 1, 0), segment(0, 1, each(1, 2), 1), segment(1, 2, 1, 1)]
  expect not is_accepted([Section { patches: [0, 1, 2, 3], seams }], [])
}

test "pieces that don't meet have no border" {
  strips = Block.new(3, 1, patches_of(["0,0 1,0 1,1 0,1", "1,0 2,0 2,1 1,1", "2,0 3,0 3,1 2,1"]))
  x = each(1, 2)
  expect not is_whole_border(strips, [0], [2], segment(x, 1, x, 0))
}

test "edges that overlap don't make up for a stretch of the seam that's left open" {
  expect not is_whole_border(four_patch(), [0, 0], [2, 2], across.seam)
  expect not is_whole_border(four_patch(), [0, 1], [3, 3], across.seam)
  expect is_whole_border(four_patch(), [1, 0], [3, 2], across.seam)
}

test "every join is needed, and comes after the joins that make its pieces" {
  sections = [alone(0), alone(1), bottom]
  row = Join { start: 0, middle: 1, end: 2, seam: segment(1, 1, 1, 0) }
  last = Join { start: 0, middle: 2, end: 3, seam: across.seam }
  expect is_accepted(sections, [row, last])
  expect not is_accepted(sections, [last, row])
  expect not is_accepted(sections, [last])
  expect not is_accepted(sections, [row, row])
  expect not is_accepted(sections, [row, last, last])
}
