// Why no two patches have the same label.
part of pattern

proof fn labels_are_distinct(sections: [PatternSection]) {
  require every index, section in sections {
    section.letter == letters(index) and is_numbered(section)
  }

  claim has_distinct_labels(sections)

  prove every first, one in sections {
    every second, other in sections {
      every at, patch in one.patches {
        every other_at, other_patch in other.patches {
          if patch.label == other_patch.label { first == second and at == other_at }
        }
      }
    }
  } by {
    label_reads_back(first, at + 1, second, other_at + 1)
  }
}

// The letters end where the digits begin, and each stands for just one number.
proof fn label_reads_back(section: Int, number: Int, other_section: Int, other_number: Int) {
  require section >= 0, number >= 0, other_section >= 0, other_number >= 0
  require letters(section) + signed_decimal(number)
    == letters(other_section) + signed_decimal(other_number)
  claim section == other_section and number == other_number
}
