// Why a knot rules out one paper, and a group that's tied together rules out every order.
part of obstacles

spec fn meet_at(block: Block, first: PatchId, second: PatchId, point: Point) -> Bool {
  first < block.patches.size
    and second < block.patches.size
    and first != second
    and block.patches[first].outline.passes_through(Spot.at(point))
    and block.patches[second].outline.passes_through(Spot.at(point))
}

spec fn is_contact(block: Block, id: PatchId, contact: Contact) -> Bool {
  meet_at(block, id, contact.neighbor, contact.segment.from)
    and meet_at(block, id, contact.neighbor, contact.segment.to)
}

spec fn are_contacts(block: Block, contacts: [List<Contact>]) -> Bool {
  contacts.size == block.patches.size and every id in 0..contacts.size {
    every contact in contacts[id] { is_contact(block, id, contact) }
  }
}

spec fn has_two_lines(block: Block, group: [PatchId], id: PatchId) -> Bool {
  any first: Contact {
    any other: Contact {
      is_contact(block, id, first)
        and group.has(first.neighbor)
        and is_contact(block, id, other)
        and group.has(other.neighbor)
        and turns_off(first, other)
    }
  }
}

spec fn turns_off(first: Contact, other: Contact) -> Bool {
  first.segment.side_of(other.segment.from) != 0 or first.segment.side_of(other.segment.to) != 0
}

proof fn knot_needs_sections(block: Block, group: [PatchId]) {
  require group.size > 0, every id in group { has_two_lines(block, group, id) }
  claim needs_sections(block)

  prove every section: Section { not is_sewable(block, [section], []) } by {
    if is_sewable(block, [section], []) {
      knot_is_on_no_paper(block, group, section, section.patches.size)
    }
  }
}

proof fn last_is_never_first(block: Block, group: [PatchId], patch: PatchId) {
  require any id in group { id != patch }
  require every id in group { id == patch or has_two_lines(block, group, id) }
  claim is_never_first(block, group, patch)

  prove every section: Section {
    if is_one_paper(block, section) and section.patches[0] == patch {
      any id in group { not section.patches.has(id) }
    }
  } by {
    knot_is_on_no_paper(block, group, section, section.patches.size)
  }
}

// The section's first patch can't be the group's last, so it needn't be hemmed in.
proof fn knot_is_on_no_paper(block: Block, group: [PatchId], section: Section, count: Int) {
  require any id in group { has_two_lines(block, group, id) }
  require every id in group { id == section.patches[0] or has_two_lines(block, group, id) }
  require is_one_paper(block, section), 1 <= count <= section.patches.size
  claim any id in group { not section.patches[..count].has(id) }

  if count == 1 { return }

  sewn = section.patches[..count - 1]
  last = section.patches[count - 1]
  knot_is_on_no_paper(block, group, section, count - 1)
  if every id in group { id == last or sewn.has(id) } {
    last_has_one_line(block, group, sewn, last, section.seams[count - 2])
  }
}

proof fn last_has_one_line(
  block: Block,
  group: [PatchId],
  sewn: [PatchId],
  last: PatchId,
  seam: Segment,
) {
  require is_seam_between(block, sewn, [last], seam),
    every id in group { id == last or sewn.has(id) }
  claim not has_two_lines(block, group, last)

  prove every first: Contact {
    every other: Contact {
      if is_contact(block, last, first)
          and group.has(first.neighbor)
          and is_contact(block, last, other)
          and group.has(other.neighbor) {
        first.segment.side_of(other.segment.from) == 0
          and first.segment.side_of(other.segment.to) == 0
      }
    }
  } by {
    contact_is_on_seam(block, sewn, last, seam, first)
    contact_is_on_seam(block, sewn, last, seam, other)
    geometry.in_line_with_segment(seam, first.segment, other.segment.from)
    geometry.in_line_with_segment(seam, first.segment, other.segment.to)
  }
}

proof fn contact_is_on_seam(
  block: Block,
  sewn: [PatchId],
  last: PatchId,
  seam: Segment,
  contact: Contact,
) {
  require is_seam_between(block, sewn, [last], seam),
    is_contact(block, last, contact),
    sewn.has(contact.neighbor)
  claim seam.side_of(contact.segment.from) == 0 and seam.side_of(contact.segment.to) == 0

  prove Spot.at(contact.segment.from).is_on(seam) and Spot.at(contact.segment.to).is_on(seam)
}

pub proof fn tangle_rules_out_every_order(block: Block, group: [PatchId]) {
  require is_tangle(block, group)
  claim has_no_order(block)

  prove every sections: List<Section> {
    every joins: List<Join> { not is_sewable(block, sections, joins) }
  } by {
    plan.tangle_has_no_order(block, group, sections, joins)
  }
}

// The line crosses none of the group's patches.
spec fn clears(block: Block, group: [PatchId], line: Segment) -> Bool {
  line.from != line.to
    and every id in group { lies_left(block, id, line) or lies_right(block, id, line) }
}

spec fn parts(block: Block, one: PatchId, other: PatchId, line: Segment) -> Bool {
  (lies_left(block, one, line) and lies_right(block, other, line))
    or (lies_right(block, one, line) and lies_left(block, other, line))
}

spec fn is_tied_to_first(block: Block, group: [PatchId], id: PatchId) -> Bool {
  group.size > 0
    and group.has(id)
    and (id == group[0] or every line: Segment {
      if clears(block, group, line) { not parts(block, group[0], id, line) }
    })
}

spec fn are_all_tied(block: Block, group: [PatchId], reached: BitSet) -> Bool {
  every id: PatchId {
    if reached.has(id) { is_tied_to_first(block, group, id) }
  }
}

proof fn tie_reaches_neighbor(
  block: Block,
  group: [PatchId],
  id: PatchId,
  contact: Contact,
  blocker: PatchId,
) {
  require is_tied_to_first(block, group, id),
    is_contact(block, id, contact),
    group.has(contact.neighbor)
  require group.has(blocker),
    not lies_left(block, blocker, contact.segment),
    not lies_right(block, blocker, contact.segment)
  claim is_tied_to_first(block, group, contact.neighbor)

  prove every line: Segment {
    if clears(block, group, line) { not parts(block, group[0], contact.neighbor, line) }
  } by {
    if parts(block, id, contact.neighbor, line) {
      one = block.patches[id].outline
      other = block.patches[contact.neighbor].outline
      polygon.meeting_is_on_line(line, one, other, contact.segment.from)
      polygon.meeting_is_on_line(line, one, other, contact.segment.to)
      polygon.same_line_same_sides(line, contact.segment, block.patches[blocker].outline)
    }
  }
}

proof fn tied_group_is_tangle(block: Block, group: [PatchId], reached: BitSet) {
  require are_all_tied(block, group, reached), group.size >= 2
  claim if group[0] != group[1]
      and every id in group { id < block.patches.size and reached.has(id) } {
    is_tangle(block, group)
  }
}
