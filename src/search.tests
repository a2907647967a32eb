import ./block { Length }
import ./fixtures { four_patch, patches_of, pinwheel, segment }
import ./model { Method, Model, fewest_sections_of }
import ./samples { Sample, medallion, slashed_block, with_strips }

fn tangles_of(block: Block) -> List<List<Size>> {
  _ = find_plan(block) catch e { return e.tangles.map(tangle => tangle.list()) }
  []
}

test "a block that peels is one section" {
  plan = find_plan(Block.new(4, 2, patches_of(["0,2 2,0 4,2", "0,0 2,0 0,2", "2,0 4,0 4,2"]))).plan
  expect plan.sections.map(section => section.patches) == [[0, 1, 2]]
  expect plan.joins.is_empty()
}

test "a four-patch is two sections and one join" {
  plan = find_plan(four_patch()).plan
  expect plan.sections.map(section => section.patches) == [[0, 2], [1, 3]]
  expect plan.joins == [Join { start: 0, middle: 1, end: 2, seam: segment(1, 2, 1, 0) }]
}

test "a pinwheel has no order" { expect tangles_of(pinwheel()) == [[0, 1, 2, 3, 4]] }

test "every tangle is named, and the patches between them aren't" {
  outlines = [
    "0,0 2,0 2,1 1,1 1,2 0,2",
    "1,1 2,1 2,2 1,2",
    "2,0 3,0 3,2 2,2",
    "3,0 5,0 5,2 4,2 4,1 3,1",
    "3,1 4,1 4,2 3,2",
  ]

  expect tangles_of(Block.new(5, 2, patches_of(outlines))) == [[0, 1], [3, 4]]
}

fn mask_of(ids: [Size]) -> Int { ids.sum(id => 1 << id) }

// Returns the number of sections, or none if there's no order.
fn compare_with_model(sample: Sample, method: Method) -> Int? {
  block = sample.block()
  whole = (1 << block.patches.size) - 1
  var model = Model.new(sample, method)
  expect tangles_of(block) == model.stuck_groups(whole)

  Found { plan, .. } = find_plan(block) catch _ {
    expect model.fewest_sections(whole) is none
    return none
  }

  expect (plan.sections.size == 1) == model.is_one_section(whole)
  expect model.fewest_sections(whole) == plan.sections.size

  // With no effort to spare, an order is still found, and one section is still one.
  expect (find_plan(block, effort: 0).plan.sections.size == 1) == (plan.sections.size == 1)

  for section in plan.sections {
    for index, seam in section.seams {
      sewn = mask_of(section.patches[..index + 1])
      expect model.seam(sewn, 1 << section.patches[index + 1]) == seam.ascending()
    }
  }

  masks = plan.sections.map(section => mask_of(section.patches))
  expect masks.sum() == whole
  for Join { start, middle, end, seam } in plan.joins {
    expect model.seam(masks[start..middle].sum(), masks[middle..end].sum()) == seam.ascending()
  }

  plan.sections.size
}

test "the search agrees with the model" (seed: u64) {
  _ = compare_with_model(Sample.new(seed, max_patches: 10), :every_subset)
}

test "the samples include blocks of one section, of several, and with no order" {
  var outcomes = List<Int?>()
  for seed in 0..1000 {
    outcomes.push(compare_with_model(Sample.new(u64(seed), max_patches: 10), :every_subset))
  }

  expect outcomes.count(sections => sections is none) >= 100
  expect outcomes.count(sections => sections == 1) >= 100
  expect outcomes.count(sections => sections is some(count) and count >= 3) >= 100
}

test "the search agrees with the model on blocks of 11 to 60 patches" (seed: u64) {
  _ = compare_with_model(Sample.large(seed), :every_line)
}

test "the large samples include blocks of many sections, and with no order" {
  set_time_limit(120s)
  var outcomes = List<Int?>()
  for seed in 0..400 {
    outcomes.push(compare_with_model(Sample.large(u64(seed)), :every_line))
  }

  expect outcomes.count(sections => sections is none) >= 100
  expect outcomes.count(sections => sections is not none) >= 100
  expect outcomes.count(sections => sections is some(count) and count >= 10) >= 10
}

test "a small block gets the fewest sections, however early the budgeted search stops" (seed: u64) {
  sample = Sample.large(seed)
  block = sample.block()
  fewest = fewest_sections_of(sample) else return
  for effort in [0, 100, 1_000, 10_000] {
    found = find_plan(block, effort)
    expect found.plan.sections.size == fewest and found.is_fewest
  }
}

test "a small block that's too much for the budgeted search still gets the fewest sections" {
  set_time_limit(120s)
  block = medallion(rounds: 3, patch_count: 60, seed: 3)
  budgeted = budgeted_search.divide(Patchwork.new(block), default_effort)
  found = find_plan(block)
  expect found.is_fewest and found.plan.sections.size < budgeted.division.section_count()
}

test "the budgeted search's division is only given up for fewer sections" (seed: u64, effort: u16) {
  patchwork = Patchwork.new(medallion(rounds: 2, patch_count: 30, seed))
  budgeted = budgeted_search.divide(patchwork, effort).division
  best = best_division(patchwork, effort).division
  expect best == budgeted or best.section_count() < budgeted.section_count()
}

type StripCount = Int where 0 <= it <= 300

test "hundreds of strips round one patch are one section, however they're drawn" (
  strips: StripCount,
  seed: u64,
) {
  center = Block.new(1, 1, patches_of(["0,0 1,0 1,1 0,1"]))
  expect find_plan(
    with_strips(center, strips, seed),
    effort: each(0, default_effort),
  ).plan.sections.size == 1
}

test "among hundreds of strips, just the pinwheel at their center is named" (
  strips: StripCount,
  seed: u64,
) {
  block = with_strips(pinwheel(), strips, seed)
  names = tangles_of(block).map(tangle => tangle.map(id => block.patches[id].name).sorted())
  expect names == [["p0", "p1", "p2", "p3", "p4"]]
}

test "a block that's made by straight cuts has an order, at any size and slope" (
  width: Length,
  height: Length,
  seed: u64,
) {
  expect find_plan(slashed_block(width, height, seed)) succeeds
}
