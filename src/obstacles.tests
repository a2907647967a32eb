import ./fixtures { four_patch, patches_of, pinwheel }

test "a four-patch is a knot, and no part of it is" {
  expect is_knot(four_patch(), BitSet.of([0, 1, 2, 3]))
  for mask in 0..15 {
    expect not is_knot(four_patch(), BitSet.of_words([u64(mask)]))
  }
}

test "a pinwheel is a knot, even without its center" {
  expect is_knot(pinwheel(), BitSet.of([0, 1, 2, 3, 4]))
  expect is_knot(pinwheel(), BitSet.of([0, 1, 2, 3]))
}

test "two neighbors along one line don't hem a patch in" {
  block = Block.new(2, 2, patches_of(["0,0 2,0 2,1 0,1", "0,1 1,1 1,2 0,2", "1,1 2,1 2,2 1,2"]))
  expect not is_knot(block, BitSet.of([0, 1, 2]))
}
