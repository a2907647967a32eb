import ./block { Block }
import ./fixtures { four_patch, patches_of, segment }
import ./model { Model }
import ./samples { Sample }

fn peel_whole(block: Block, first: PatchId? = none) -> Section? {
  patchwork = Patchwork.new(block)
  peel(patchwork, patchwork.whole(), first)
}

test "a single patch needs no seam" {
  block = Block.new(1, 1, patches_of(["0,0 1,0 1,1 0,1"]))
  expect peel_whole(block) == Section { patches: [0], seams: [] }
}

test "a log cabin is sewn from its center outward, though it's drawn the other way" {
  logs = [
    "0,2 3,2 3,3 0,3", "2,0 3,0 3,2 2,2", "0,1 2,1 2,2 0,2", "1,0 2,0 2,1 1,1", "0,0 1,0 1,1 0,1",
  ]
  block = Block.new(3, 3, patches_of(logs))
  expect peel_whole(block)?.patches == [3, 4, 2, 1, 0]
}

test "strips are sewn in the order they're drawn" {
  strips = Block.new(3, 1, patches_of(["0,0 1,0 1,1 0,1", "1,0 2,0 2,1 1,1", "2,0 3,0 3,1 2,1"]))
  expect peel_whole(strips)
    == Section { patches: [0, 1, 2], seams: [segment(1, 1, 1, 0), segment(2, 1, 2, 0)] }
}

test "a four-patch can't be peeled, but one of its rows can" {
  expect peel_whole(four_patch()) is none
  expect peel(Patchwork.new(four_patch()), BitSet.of([2, 3]))
    == Section { patches: [2, 3], seams: [segment(1, 2, 1, 1)] }
}

test "any strip can be first" {
  strips = Block.new(3, 1, patches_of(["0,0 1,0 1,1 0,1", "1,0 2,0 2,1 1,1", "2,0 3,0 3,1 2,1"]))
  expect peel_whole(strips, first: 0)?.patches == [0, 1, 2]
  expect peel_whole(strips, first: 1)?.patches == [1, 0, 2]
  expect peel_whole(strips, first: 2)
    == Section { patches: [2, 1, 0], seams: [segment(2, 0, 2, 1), segment(1, 0, 1, 1)] }
}

test "a log that lies along two squares can't be first" {
  block = Block.new(2, 2, patches_of(["0,1 2,1 2,2 0,2", "1,0 2,0 2,1 1,1", "0,0 1,0 1,1 0,1"]))
  expect peel_whole(block, first: 0) is none
  expect peel_whole(block, first: 2)?.patches == [2, 1, 0]
}

test "peeling down to any patch agrees with the model" (seed: u64) {
  sample = Sample.new(seed, max_patches: 8)
  var model = Model.new(sample, :every_subset)
  whole = (1 << sample.outlines.size) - 1
  for first in 0..sample.outlines.size {
    expect peel_whole(sample.block(), first)?.patches == model.order_from(first, whole)
  }
}
