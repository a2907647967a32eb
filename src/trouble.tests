import ./fixtures { patches_of, pinwheel }

test "a pinwheel is freed by splitting one strip" {
  expect explain(pinwheel(), [BitSet.of([0, 1, 2, 3, 4])]) == """
    this block can't be sewn with straight seams alone
    No straight line divides these patches: "p0", "p1", "p2", "p3", "p4"
      Try splitting "p2" along the line through 2,0 and 2,2.
    """
}

test "an inside corner is pointed out" {
  block = Block.new(2, 2, patches_of(["0,0 2,0 2,1 1,1 1,2 0,2", "1,1 2,1 2,2 1,2"]))
  expect explain(block, [BitSet.of([0, 1])]) == """
    this block can't be sewn with straight seams alone
    No straight line divides these patches: "p0", "p1"
      "p0" has an inside corner at 1,1, so it has to be split.
      Try splitting "p0" along the line through 1,1 and 1,2.
    """
}
