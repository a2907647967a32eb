import ./block { Block, Length }
import ./budgeted_search { default_effort }
import ./model { fewest_sections_of }
import ./samples { Sample, medallion, shaved_block, slashed_block }

fn count_for(block: Block) -> Int? { divide(Patchwork.new(block))?.section_count() }

test "the fewest sections agree with the model" (seed: u64) {
  sample = Sample.large(seed)
  fewest = fewest_sections_of(sample) else return
  expect count_for(sample.block()) == fewest
}

fn expect_same_as_every_cut(block: Block) {
  full = budgeted_search.divide(Patchwork.new(block), 100 * default_effort)
  expect full.is_fewest and count_for(block) == full.division.section_count()
}

test "skipping cuts costs no section, at any slope" (width: Length, height: Length, seed: u64) {
  expect_same_as_every_cut(slashed_block(width, height, seed))
}

test "skipping cuts costs no section, where corners are in a seam's way" (seed: u64) {
  expect_same_as_every_cut(medallion(rounds: 2, patch_count: 30, seed))
}

test "skipping cuts costs no section, where loose patches are in one another's way" (seed: u64) {
  expect_same_as_every_cut(shaved_block(seed))
}

test "a patch can be in an outer seam's way, though it's wholly beyond an inner one" {
  expect_same_as_every_cut(slashed_block(524_042, 24, 803))
}
