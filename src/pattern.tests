import ./fixtures { patches_of, pattern_of, points, segment }

test letter_of {
  0   => "A"
  25  => "Z"
  26  => "AA"
  52  => "BA"
  701 => "ZZ"
  702 => "AAA"
}

test piece_name {
  2, 3 => "C"
  0, 4 => "A-D"
}

test "patches, seams and joins are all mirrored" {
  outlines = ["0,0 1,0 1,1 0,1", "1,0 3,0 3,1 1,1", "0,1 1,1 1,4 0,4", "1,1 3,1 3,4 1,4"]
  block = Block.new(3, 4, patches_of(outlines))
  pattern = pattern_of(block)
  expect pattern.sections[0].patches == [
    PatternPatch { label: "A1", name: "p0", corners: points("3,0 2,0 2,1 3,1"), seam: none },
    PatternPatch {
      label: "A2",
      name: "p2",
      corners: points("3,1 2,1 2,4 3,4"),
      seam: segment(2, 1, 3, 1),
    },
  ]
  expect pattern.joins == [PatternJoin { first: "A", second: "B", seam: segment(2, 0, 2, 4) }]
}
