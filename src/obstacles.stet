// Checks the search's reasons for giving up, as Plan.checked checks its orders. Each check is
// proved to rule out every order that the search might have missed, in a block of any size.
import bitset { BitSet }
import ./block { Block, PatchId }
import ./geometry { Line, Point, Segment, Spot }
import ./plan {
  Join, Section, is_one_paper, is_seam_between, is_sewable, is_tangle, lies_left, lies_right,
}
import ./polygon { Polygon }

part proofs/obstacles

// A stretch of a patch's outline that's also on its neighbor's.
data Contact { neighbor: PatchId, segment: Segment }

// A knot is a group in which every patch meets the others along more than one line, so that none of
// them can be the last to go on.
pub fn is_knot(block: Block, group: BitSet) -> Bool {
  claim if result { needs_sections(block) } by {
    if result { knot_needs_sections(block, group.list()) }
  }

  group.list().size > 0 and are_hemmed_in(block, group, apart_from: none)
}

pub spec fn needs_sections(block: Block) -> Bool {
  every section: Section { not is_sewable(block, [section], []) }
}

// If every other patch of a group meets the rest along more than one line, then only this one can
// be the last of them to go on.
pub fn must_be_last(block: Block, group: BitSet, patch: PatchId) -> Bool {
  claim if result { is_never_first(block, group.list(), patch) } by {
    if result { last_is_never_first(block, group.list(), patch) }
  }

  group.list().any(id => id != patch) and are_hemmed_in(block, group, apart_from: patch)
}

// No order that sews all of the group on one paper begins with this patch.
pub spec fn is_never_first(block: Block, group: [PatchId], patch: PatchId) -> Bool {
  every section: Section {
    if is_one_paper(block, section) and every id in group { section.patches.has(id) } {
      section.patches[0] != patch
    }
  }
}

// A patch is hemmed in if it meets the rest of its group along more than one line.
fn are_hemmed_in(block: Block, group: BitSet, apart_from: PatchId?) -> Bool {
  claim if result {
    every id in group.list() { apart_from == id or has_two_lines(block, group.list(), id) }
  }

  contacts = contacts_by_patch(block)
  ids = group.list()
  prove every id in ids {
    if id < contacts.size and is_hemmed_in(contacts[id], group) { has_two_lines(block, ids, id) }
  }

  ids.all(id => apart_from == id or is_hemmed_in(contacts[id], group))
}

fn is_hemmed_in(contacts: [Contact], group: BitSet) -> Bool {
  claim if result {
    any first in contacts {
      any other in contacts {
        group.has(first.neighbor) and group.has(other.neighbor) and turns_off(first, other)
      }
    }
  }

  inner = contacts.filter(contact => group.has(contact.neighbor))
  first = inner.first() else return false
  inner.any(
    other => first.segment.side_of(other.segment.from) != 0
      or first.segment.side_of(other.segment.to) != 0
  )
}

// Returns true only if no straight line divides any of the groups.
pub fn are_tangles(block: Block, groups: [BitSet]) -> Bool {
  claim if result {
    every group in groups { is_tangle(block, group.list()) }
  }

  contacts = contacts_by_patch(block)
  for index, group in groups {
    // This isn't needed, but the proof takes a long search without it.
    invariant every earlier in groups[..index] { is_tangle(block, earlier.list()) }

    if not is_tied_together(block, contacts, group.list()) { return false }
  }

  true
}

pub spec fn has_no_order(block: Block) -> Bool {
  every sections: List<Section> {
    every joins: List<Join> { not is_sewable(block, sections, joins) }
  }
}

// A line that parts two neighbors has to run along their border. So they're tied if a patch of the
// group lies across that line, and no line divides a group whose ties reach all of it.
fn is_tied_together(block: Block, contacts: [List<Contact>], group: [PatchId]) -> Bool {
  proved require are_contacts(block, contacts)
  claim if result { is_tangle(block, group) }

  [first, second, ..] = group else return false
  members = BitSet.of(group)
  var reached = BitSet.of([first]), waiting: List<PatchId> = [first]
  var blockers = Map<Line, PatchId>()
  while waiting.pop() is some(id) {
    for Contact { neighbor, segment } in contacts[id] {
      invariant are_all_tied(block, group, reached) and reached.has(id)
      invariant every each in waiting { reached.has(each) }

      if not members.has(neighbor) or reached.has(neighbor) { continue }

      // Many borders share a line, so each line is only searched once.
      blocker = blockers.get_or_insert_by(
        segment.line(),
        () => blocker_of(block, group, segment) else first,
      )
      if members.has(blocker) and block.patches[blocker].outline.lies_across(segment) {
        proof tie_reaches_neighbor(block, group, id, Contact { neighbor, segment }, blocker)
        reached.add(neighbor)
        waiting.push(neighbor)
      }
    }
  }

  proof tied_group_is_tangle(block, group, reached)
  first != second and group.all(id => id < block.patches.size and reached.has(id))
}

fn blocker_of(block: Block, group: [PatchId], segment: Segment) -> PatchId? {
  group.first_where(id => block.patches[id].outline.lies_across(segment))
}

// The block's borders aren't proved, so each is only used if both outlines bear it out.
fn contacts_by_patch(block: Block) -> List<List<Contact>> {
  claim are_contacts(block, result)

  var contacts = List.filled(block.patches.size, List<Contact>())
  for border in block.borders {
    if border.left != border.right
        and has_stretch(block.patches[border.left].outline, border.segment)
        and has_stretch(block.patches[border.right].outline, border.segment) {
      contacts[border.left].push(Contact { neighbor: border.right, segment: border.segment })
      contacts[border.right].push(Contact { neighbor: border.left, segment: border.segment })
    }
  }

  contacts
}

fn has_stretch(outline: Polygon, segment: Segment) -> Bool {
  claim if result {
    outline.passes_through(Spot.at(segment.from)) and outline.passes_through(Spot.at(segment.to))
  }

  outline.sides().any(side => side.covers(segment))
}
