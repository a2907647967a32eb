// Makes sections begin with the patches that the quilter names. This comes after the search, so
// that it can't change how the block is divided.
import bitset { BitSet }
import ./block { Block }
import ./pattern { letter_of }
import ./peeling { peel, sides_by_patch }
import ./plan { Plan }

pub data Refusal { name: Text, reason: Reason }

pub type Reason = unknown | taken(section: Size, earlier: Text) | no_order(section: Size)

pub fn Reason.message(self) -> Text {
  match self {
    :unknown => "the drawing has no patch with that name"
    :taken(section, earlier) =>
      "\"{earlier}\" is already named as the first patch of section {letter_of(section)}"
    :no_order(section) =>
      "section {letter_of(section)} can't be sewn with straight seams if it begins with that patch"
  }
}

// Fails at the earliest name that can't be used.
pub fn place_first(block: Block, take plan: Plan, names: [Text]) -> Plan {
  if names.is_empty() { return plan }  // Checking a large plan again would be slow.

  sides = sides_by_patch(block)
  var sections = copy plan.sections, chosen = Map<Size, Text>()
  for name in names {
    id = block.patches.find_where(patch => patch.name == name)
      else fail Refusal { name, reason: :unknown }
    index = plan.sections.find_where(section => section.patches.has(id))
      else panic("every patch is in a section")
    if chosen.get(index) is some(earlier) {
      if earlier == name { continue }
      fail Refusal { name, reason: :taken(index, earlier) }
    }

    sections[index] = peel(sides, BitSet.of(plan.sections[index].patches), first: id)
      else fail Refusal { name, reason: :no_order(index) }
    chosen[index] = name
  }

  Plan.checked(block, sections, plan.joins) else panic("a renumbered section can't be sewn")
}
