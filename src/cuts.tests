import ./block { Block }
import ./fixtures { four_patch, patches_of, pinwheel, segment }
import ./patchwork { Patchwork }

fn cuts_of_whole(block: Block) -> List<(Segment, List<Size>, List<Size>)> {
  patchwork = Patchwork.new(block)
  cuts_of(patchwork, patchwork.whole()).map(cut => (cut.seam, cut.left.list(), cut.right.list()))
}

test "a four-patch divides into columns or rows" {
  expect cuts_of_whole(four_patch())
    == [(segment(1, 2, 1, 0), [0, 2], [1, 3]), (segment(0, 1, 2, 1), [0, 1], [2, 3])]
}

test "a seam that stops at a patch isn't a cut" { expect cuts_of_whole(pinwheel()).is_empty() }

test "two seams in line aren't a cut if a patch lies between them" {
  outlines = [
    "0,0 1,0 1,1 0,1",
    "0,1 1,1 1,2 0,2",
    "1,0 2,0 2,2 1,2",
    "2,0 3,0 3,1 2,1",
    "2,1 3,1 3,2 2,2",
  ]

  expect cuts_of_whole(Block.new(3, 2, patches_of(outlines))).map(cut => cut.1)
    == [[0, 1], [0, 1, 2]]
}
