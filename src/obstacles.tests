import ./fixtures { four_patch, patches_of, pinwheel }

test "a four-patch is a knot, and no part of it is" {
  expect is_knot(four_patch(), BitSet.of([0, 1, 2, 3]))
  for mask in 0..15 {
    expect not is_knot(four_patch(), BitSet.of_words([u64(mask)]))
  }
}

test "a pinwheel is a knot, even without its center" {
  expect is_knot(pinwheel(), BitSet.of([0, 1, 2, 3, 4]))
  expect is_knot(pinwheel(), BitSet.of([0, 1, 2, 3]))
}

test "two neighbors along one line don't hem a patch in" {
  block = Block.new(2, 2, patches_of(["0,0 2,0 2,1 0,1", "0,1 1,1 1,2 0,2", "1,1 2,1 2,2 1,2"]))
  expect not is_knot(block, BitSet.of([0, 1, 2]))
}

test "a pinwheel is a tangle, but not with a strip missing" {
  expect are_tangles(pinwheel(), [BitSet.of([0, 1, 2, 3, 4])])
  expect not are_tangles(pinwheel(), [BitSet.of([0, 1, 2, 3, 4]), BitSet.of([0, 1, 2, 4])])
}

test "a line divides a four-patch, and every part of it" {
  for mask in 0..16 {
    expect not are_tangles(four_patch(), [BitSet.of_words([u64(mask)])])
  }
}

test "a patch that a line parts from a tangle isn't in it" {
  outlines = ["0,0 2,0 2,1 1,1 1,2 0,2", "1,1 2,1 2,2 1,2", "2,0 3,0 3,2 2,2"]
  block = Block.new(3, 2, patches_of(outlines))
  expect are_tangles(block, [BitSet.of([0, 1])])
  expect not are_tangles(block, [BitSet.of([0, 1, 2])])
}

test "a patch must be last only if no other can be" {
  logs = Block.new(2, 2, patches_of(["0,1 2,1 2,2 0,2", "1,0 2,0 2,1 1,1", "0,0 1,0 1,1 0,1"]))
  expect must_be_last(logs, BitSet.of([0, 1, 2]), 0)
  expect not must_be_last(logs, BitSet.of([0, 1, 2]), each(1, 2))
  expect not must_be_last(logs, BitSet.of([0, 1]), 0)
  expect not must_be_last(logs, BitSet.of([0]), 0)
}
