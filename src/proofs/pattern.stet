// Why no two patches have the same label.
part of pattern

proof fn labels_are_distinct(sections: [PatternSection]) {
  require every index, section in sections {
    section.letter == letters(index) and is_numbered(section)
  }

  claim has_distinct_labels(sections)

  prove every first, one in sections {
    every second, other in sections {
      every at, patch in one.patches {
        every other_at, other_patch in other.patches {
          if patch.label == other_patch.label { first == second and at == other_at }
        }
      }
    }
  } by {
    label_reads_back(first, at + 1, second, other_at + 1)
  }
}

proof fn label_reads_back(section: Int, number: Int, other_section: Int, other_number: Int) {
  require section >= 0, number >= 0, other_section >= 0, other_number >= 0
  require letters(section) + signed_decimal(number)
    == letters(other_section) + signed_decimal(other_number)
  claim section == other_section and number == other_number

  // The letters end where the digits begin.
  label = letters(section) + signed_decimal(number)
  prove '0' <= label[letters(section).size] <= '9'
  prove '0' <= label[letters(other_section).size] <= '9'
  prove letters(section).size == letters(other_section).size
  prove letters(section) == label[..letters(section).size]
  prove signed_decimal(number) == label[letters(section).size..]
  letters_read_back(section, other_section)
  distinct_ints_print_differently(number, other_number)
}

proof fn letters_read_back(first: Int, second: Int) {
  require first >= -1, second >= -1, letters(first) == letters(second)
  claim first == second
  decreases first + 1

  if first >= 0 {
    prove letters(first / 26 - 1) == letters(first)[..letters(first).size - 1]
    prove letters(first)[letters(first).size - 1] == 65 + first % 26
    prove letters(second)[letters(second).size - 1] == 65 + second % 26
    letters_read_back(first / 26 - 1, second / 26 - 1)
  }
}
