import ./fixtures { patches_of, segment }

test "a long edge is matched by several short ones" {
  block = Block.new(2, 2, patches_of(["0,0 2,0 2,1 0,1", "0,1 1,1 1,2 0,2", "1,1 2,1 2,2 1,2"]))
  expect block.borders == [
    Border { segment: segment(0, 1, 1, 1), left: 0, right: 1 },
    Border { segment: segment(1, 1, 2, 1), left: 0, right: 2 },
    Border { segment: segment(1, 1, 1, 2), left: 2, right: 1 },
  ]
}

test "a patch that reaches outside the block is refused" {
  expect Block.new(2, 2, patches_of(["0,0 3,0 0,2"])) fails :outside("p0", Point { x: 3, y: 0 })
  expect Block.new(2, 2, patches_of(["0,0 2,0 0,3"])) fails :outside("p0", Point { x: 0, y: 3 })
}

test "a gap is reported by the edges around it" {
  expect Block.new(1, 1, patches_of(["0,0 1,0 0,1"])) fails Misfit.unmatched([
    LooseEdge { name: none, segment: segment(0, 1, 1, 1) },
    LooseEdge { name: none, segment: segment(1, 0, 1, 1) },
    LooseEdge { name: "p0", segment: segment(0, 1, 1, 0) },
  ])
}

test "an overlap is refused, even if a gap makes up for its area" {
  expect Block.new(2, 2, patches_of(["0,0 2,0 0,2", "0,0 2,0 2,2"])) fails Misfit.overlap(
    "p0",
    "p1",
    segment(0, 0, 2, 0),
  )
}

test "a patch that's drawn on top of another is refused" {
  expect Block.new(3, 3, patches_of(["0,0 3,0 3,3 0,3", "1,1 2,1 1,2"])) fails :unmatched(_)
}

// Returns the outlines of all the rectangles that fit in a block of 3 by 2, and their cells.
fn small_rectangles() -> List<(Text, List<Int>)> {
  var rectangles = List<(Text, List<Int>)>()
  for (left, right) in [(0, 1), (0, 2), (0, 3), (1, 2), (1, 3), (2, 3)] {
    for (top, bottom) in [(0, 1), (0, 2), (1, 2)] {
      cells = [0, 1, 2, 3, 4, 5].filter(at => left <= at % 3 < right and top <= at / 3 < bottom)
      rectangles.push(("{left},{top} {right},{top} {right},{bottom} {left},{bottom}", cells))
    }
  }

  rectangles
}

test "three rectangles are accepted exactly when they cover each cell once" {
  rectangles = small_rectangles()
  for (first, first_cells) in rectangles {
    for (second, second_cells) in rectangles {
      for (third, third_cells) in rectangles {
        patches = patches_of([first[..], second[..], third[..]])
        if (first_cells + second_cells + third_cells).sorted() == [0, 1, 2, 3, 4, 5] {
          expect Block.new(3, 2, patches) succeeds
        } else {
          expect Block.new(3, 2, patches) fails Misfit
        }
      }
    }
  }
}
