// Lemmas that compare reading a budget with its lists and without them.
part of funder_section

proof fn lists_change_no_exclusion(section: Section, known: KnownNames, lists: Lists) {
  claim if read_exclusions(section, known, lists) returns one
      and read_exclusions(section, known, Lists {}) returns other {
    one == other
  }
}

proof fn lists_change_no_term(section: Section, known: KnownNames, lists: Lists) {
  claim if read_funder(section, known, lists) returns one
      and read_funder(section, known, Lists {}) returns other {
    one == other
  }

  lists_change_no_exclusion(section, known, lists)
}
