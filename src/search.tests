import ./fixtures { four_patch, patches_of, pinwheel, segment }

fn tangles_of(block: Block) -> List<List<Size>> {
  _ = find_plan(block) catch e { return e.tangles.map(tangle => tangle.list()) }
  []
}

test "a block that peels is one section" {
  plan = find_plan(Block.new(4, 2, patches_of(["0,2 2,0 4,2", "0,0 2,0 0,2", "2,0 4,0 4,2"])))
  expect plan.sections.map(section => section.patches) == [[0, 1, 2]]
  expect plan.joins.is_empty()
}

test "a four-patch is two sections and one join" {
  plan = find_plan(four_patch())
  expect plan.sections.map(section => section.patches) == [[0, 2], [1, 3]]
  expect plan.joins == [Join { start: 0, middle: 1, end: 2, seam: segment(1, 2, 1, 0) }]
}

test "a pinwheel has no order" { expect tangles_of(pinwheel()) == [[0, 1, 2, 3, 4]] }

test "every tangle is named, and the patches between them aren't" {
  outlines = [
    "0,0 2,0 2,1 1,1 1,2 0,2",
    "1,1 2,1 2,2 1,2",
    "2,0 3,0 3,2 2,2",
    "3,0 5,0 5,2 4,2 4,1 3,1",
    "3,1 4,1 4,2 3,2",
  ]

  expect tangles_of(Block.new(5, 2, patches_of(outlines))) == [[0, 1], [3, 4]]
}
