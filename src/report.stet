// The pattern as text for a terminal.
import unicode
import ./pattern { Pattern, PatternJoin, PatternPatch, PatternSection }
import ./sketch
import ./tiling { Tiling }

pub fn text(pattern: Pattern) -> Text {
  var parts: List<Text> = [
    "{summary(pattern)}\nThe patterns are mirrored. Points are squares across,down from the pattern's top left.\n",
  ]

  extent = max(pattern.width, pattern.height)
  for section in pattern.sections { parts.push(section_text(section, extent)) }
  if not pattern.joins.is_empty() { parts.push(joins_text(pattern.joins)) }

  parts.join("\n")
}

pub fn summary(pattern: Pattern) -> Text {
  patches = pattern.sections.sum(section => section.patches.size).with_noun("patch", "patches")
  sections = pattern.sections.size.with_noun("section", "sections")
  "Block {pattern.width} by {pattern.height}: {patches} in {sections}."
}

fn section_text(section: PatternSection, block_extent: Int) -> Text {
  heading: List<Text> = ["", "Patch", "Seam", "Corners"]
  rows = [heading] + section.patches.map(patch => patch_row(patch))
  "Section {section.letter}\n{sketch.draw(section, block_extent)}{unicode.format_table(rows, [])}"
}

fn patch_row(patch: PatternPatch) -> List<Text> {
  seam = if patch.seam is some(segment) { "{segment}" } else { "(place first)" }
  [patch.label, patch.name, seam, patch.corners.map(corner => "{corner}").join(" ")]
}

fn joins_text(joins: [PatternJoin]) -> Text {
  var lines = "Joining order\n"
  for index, join in joins {
    lines.add("{index + 1}. Sew {join.first} to {join.second}, from {join.seam}.\n")
  }

  lines
}

// This follows the text when a page is saved. There's a tiling for each section.
pub fn sheet_list(pattern: Pattern, tilings: [Tiling]) -> Text {
  if not tilings.any(tiling => tiling.is_turned or tiling.is_divided()) { return "" }

  var lines = "\nSheets to print\n"
  for index, tiling in tilings {
    lines.add("{pattern.sections[index].letter}: {tiling.sheets.size.with_noun("sheet", "sheets")}")
    if tiling.is_divided() {
      lines.add(", {tiling.columns.size} across by {tiling.rows.size} down")
    }

    if tiling.is_turned { lines.add(", turned") }
    lines.add("\n")
  }

  lines
}
