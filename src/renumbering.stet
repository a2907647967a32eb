// Makes sections begin with the patches that the quilter names. This comes after the search, so
// that it can't change how the block is divided.
import bitset { BitSet }
import ./block { Block, PatchId }
import ./obstacles { is_never_first, must_be_last }
import ./pattern { letter_of }
import ./peeling { Side, peel, peel_loose, sides_by_patch }
import ./plan { Plan, Section }

pub data Refusal { name: Text, reason: Reason }

pub type Reason = unknown | taken(section: Size, earlier: Text) | no_order(section: Size)

pub fn Reason.message(self) -> Text {
  match self {
    :unknown => "the drawing has no patch with that name"
    :taken(section, earlier) =>
      "\"{earlier}\" is already named as the first patch of section {letter_of(section)}"
    :no_order(section) =>
      "section {letter_of(section)} can't be sewn with straight seams if it begins with that patch"
  }
}

// Fails at the earliest name that can't be used.
pub fn place_first(block: Block, take plan: Plan, names: [Text]) -> Plan {
  if names.is_empty() { return plan }  // Checking a large plan again would be slow.

  sides = sides_by_patch(block)
  var sections = copy plan.sections, chosen = Map<Size, Text>()
  for name in names {
    id = block.patches.find_where(patch => patch.name == name)
      else fail Refusal { name, reason: :unknown }
    index = plan.sections.find_where(section => section.patches.has(id))
      else panic("every patch is in a section")
    if chosen.get(index) is some(earlier) {
      if earlier == name { continue }
      fail Refusal { name, reason: :taken(index, earlier) }
    }

    sections[index] = order_from(block, sides, plan.sections[index].patches, id)
      else fail Refusal { name, reason: :no_order(index) }
    chosen[index] = name
  }

  Plan.checked(block, sections, plan.joins) else panic("a renumbered section can't be sewn")
}

fn order_from(block: Block, sides: [List<Side>], patches: [PatchId], first: PatchId) -> Section? {
  claim if result is none { is_never_first(block, patches, first) }

  piece = BitSet.of(patches)
  if peel(sides, piece, first) is some(section) { return section }
  if not must_be_last(block, peel_loose(sides, piece, first).rest, first) {
    panic("peeling gave up on a patch that may be able to go first")
  }

  none
}
