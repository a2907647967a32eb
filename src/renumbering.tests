import random
import ./block { Length }
import ./fixtures { four_patch }
import ./model { Model }
import ./samples { Sample, slashed_block }
import ./search { Found, find_plan }

fn orders_of(block: Block, names: [Text]) -> List<List<Size>> {
  place_first(block, find_plan(block).plan, names).sections.map(section => section.patches)
}

test "just the sections with a named patch are renumbered" {
  expect orders_of(four_patch(), []) == [[0, 2], [1, 3]]
  expect orders_of(four_patch(), ["p3"]) == [[0, 2], [3, 1]]
  expect orders_of(four_patch(), ["p3", "p2", "p3"]) == [[2, 0], [3, 1]]
}

test "a section takes one name, even if that patch was first already" {
  expect orders_of(four_patch(), ["p1", "p3"]) fails Refusal { name: "p3", reason: :taken(1, "p1") }
  expect orders_of(four_patch(), ["p3", "p1"]) fails Refusal { name: "p1", reason: :taken(1, "p3") }
}

// Names each patch alone, and then one in each of several sections. Returns whether each patch
// could be first.
fn compare_with_model(sample: Sample, seed: u64) -> List<Bool> {
  block = sample.block()
  Found { plan, .. } = find_plan(block) catch _ { return [] }
  usual = plan.sections.map(section => section.patches)
  var model = Model.new(sample, :every_line), rng = random.new(seed)
  var outcomes = List<Bool>(), names = Map<Size, Text>(), together = copy usual
  for index, patches in usual {
    for id in patches {
      name = block.patches[id].name
      expected = model.order_from(id, patches.sum(each => 1 << each))
      outcomes.push(expected is not none)
      order = expected else {
        expect refusal_of(block, plan, name) == Refusal { name, reason: :no_order(index) }
        continue
      }

      renumbered = place_first(block, plan, [name])
      expect renumbered.sections[index].patches == order
      expect renumbered.sections[..index] == plan.sections[..index]
      expect renumbered.sections[index + 1..] == plan.sections[index + 1..]
      expect renumbered.joins == plan.joins
      if rng.below(3) == 0 {
        names[index] = name
        together[index] = order
      }
    }
  }

  var repeated = names.values() + names.values()
  rng.shuffle(edit repeated)
  expect orders_of(block, repeated) == together
  outcomes
}

fn refusal_of(block: Block, plan: Plan, name: Str) -> Refusal? {
  _ = place_first(block, plan, [name]) catch refusal { return refusal }
  none
}

test "renumbering agrees with the model" (seed: u64) {
  _ = compare_with_model(Sample.new(seed, max_patches: 10), seed)
  _ = compare_with_model(Sample.large(seed), seed)
}

test "the samples include patches that can be first, and patches that can't" {
  var outcomes = List<Bool>()
  for seed in 0..500 {
    outcomes.append(compare_with_model(Sample.new(u64(seed), max_patches: 10), u64(seed)))
  }

  expect outcomes.count(can_be_first => can_be_first) >= 100
  expect outcomes.count(can_be_first => not can_be_first) >= 100
}

test "number 1 can stay first and number 2 can become first, at any size and slope" (
  width: Length,
  height: Length,
  seed: u64,
) {
  block = slashed_block(width, height, seed)
  plan = find_plan(block).plan
  for index, section in plan.sections {
    expect place_first(block, plan, [block.patches[section.patches[0]].name]) == plan
    second = section.patches.get(1) else continue
    expect place_first(block, plan, [block.patches[second].name]).sections[index].patches[0]
      == second
  }
}
