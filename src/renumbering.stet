// Makes sections begin with the patches that the quilter names. This comes after the search, so
// that it can't change how the block is divided.
import bitset { BitSet }
import ./block { Block, PatchId }
import ./obstacles { is_never_first, must_be_last }
import ./patchwork { Patchwork }
import ./pattern { letter_of }
import ./peeling { peel, peel_loose }
import ./plan { Plan, Section, is_sewable }

pub data Refusal { name: Text, reason: Reason }

pub type Reason = unknown | taken(section: Size, earlier: Text) | no_order(section: Size)

pub fn Reason.message(self) -> Text {
  match self {
    :unknown => "the drawing has no patch with that name"
    :taken(section, earlier) =>
      "\"{earlier}\" is already named as the first patch of section {letter_of(section)}"
    :no_order(section) =>
      "section {letter_of(section)} can't be sewn with straight seams if it begins with that patch"
  }
}

// Fails at the earliest name that can't be used.
pub fn place_first(block: Block, plan: Plan, names: [Text]) -> Plan {
  // Each patch that's named is number 1 in its section.
  claim if succeeds { are_first(block, result, names) }

  // Each section keeps its place and its patches, and the joins are the same.
  claim if succeeds {
    result.sections.size == plan.sections.size and result.joins == plan.joins
  }

  claim if succeeds {
    every index, section in plan.sections { has_just(result.sections[index], section.patches) }
  }

  // A section only changes if one of its patches is named.
  claim if succeeds {
    every index, section in plan.sections {
      result.sections[index] == section or has_named_patch(block, section, names)
    }
  }

  claim if succeeds and is_sewable(block, plan.sections, plan.joins) {
    is_sewable(block, result.sections, result.joins)
  }

  // A name is only refused for a reason that holds.
  claim if fails Refusal { name, reason } {
    names.has(name) and is_true(reason, block, plan, names, name)
  }

  if names.is_empty() { return plan }  // Checking a large plan again would be slow.

  patchwork = Patchwork.new(block)
  var sections = copy plan.sections, chosen = Map<Size, Text>()
  for done, name in names {
    invariant every index, earlier in chosen {
      index < sections.size
        and names.has(earlier)
        and has_name(block, plan.sections[index], earlier)
        and is_named(block, sections[index].patches[0], earlier)
    }

    invariant every earlier in names[..done] {
      any index in 0..sections.size { chosen.get(index) == earlier }
    }

    id = block.patches.find_where(patch => patch.name == name)
      else fail Refusal { name, reason: :unknown }
    index = plan.sections.find_where(section => section.patches.has(id))
      else panic("every patch is in a section")
    if chosen.get(index) is some(earlier) {
      if earlier == name { continue }
      fail Refusal { name, reason: :taken(index, earlier) }
    }

    sections[index] = order_from(block, patchwork, plan.sections[index].patches, id)
      else fail Refusal { name, reason: :no_order(index) }
    chosen[index] = name
  }

  Plan.checked(block, sections, plan.joins) else panic("a renumbered section can't be sewn")
}

pub spec fn are_first(block: Block, plan: Plan, names: [Text]) -> Bool {
  every name in names {
    any section in plan.sections { is_named(block, section.patches[0], name) }
  }
}

spec fn is_named(block: Block, id: PatchId, name: [u8]) -> Bool {
  id < block.patches.size and block.patches[id].name == name
}

spec fn has_name(block: Block, section: Section, name: [u8]) -> Bool {
  any id in section.patches { is_named(block, id, name) }
}

spec fn has_named_patch(block: Block, section: Section, names: [Text]) -> Bool {
  any name in names { has_name(block, section, name) }
}

spec fn has_just(section: Section, patches: [PatchId]) -> Bool {
  every id: PatchId { section.patches.has(id) == patches.has(id) }
}

spec fn is_true(reason: Reason, block: Block, plan: Plan, names: [Text], name: [u8]) -> Bool {
  match reason {
    :unknown => every patch in block.patches { patch.name != name }
    :taken(index, earlier) => plan.sections.get(index) is some(section)
      and names.has(earlier)
      and earlier != name
      and has_name(block, section, earlier)
      and has_name(block, section, name)
    :no_order(index) => plan.sections.get(index) is some(section) and any id in section.patches {
      is_named(block, id, name) and is_never_first(block, section.patches, id)
    }
  }
}

fn order_from(block: Block, patchwork: Patchwork, patches: [PatchId], first: PatchId) -> Section? {
  claim if result is some(section) {
    has_just(section, patches) and if patches.has(first) { section.patches[0] == first }
  }

  claim if result is none { is_never_first(block, patches, first) }

  piece = BitSet.of(patches)
  if peel(patchwork, piece, first) is some(section) { return section }
  if not must_be_last(block, peel_loose(patchwork, piece, first).rest, first) {
    panic("peeling gave up on a patch that may be able to go first")
  }

  none
}
