// The law about numbers in a whole search.

part of matches

// A whole match never begins or ends between two digits, whatever gaps and groups they're in.
pub proof fn numbers_stay_whole(
  sheet: [Char],
  before: Int,
  between: Int,
  after: Int,
  range: Range,
  query: Query,
) {
  require query.scope is :whole, is_match(range, sheet, query)
  require is_a_digit(sheet, before, between, query.alphabet)
  require is_a_digit(sheet, between, after, query.alphabet)
  claim range.start != size_of(sheet[..between]) and range.end != size_of(sheet[..between])

  alphabet = query.alphabet
  units = units_in(sheet, alphabet)

  // The two digits are neighboring units, or in one run of gaps, and later text leaves them so.
  adds_a_digit(sheet, before, between, alphabet)
  adds_a_digit(sheet, between, after, alphabet)
  units_go_on(sheet, after, sheet.size, alphabet)
  earlier_units_stay(
    units_in(sheet[..after], alphabet),
    alphabet.tables.decomposed(sheet[after..]),
    alphabet,
  )

  // A range that began or ended between them would have one of those as its first or last unit.
  prove every first in 0..units.size {
    if fits_at(units, first, query) {
      range_at(sheet, first, query).start != size_of(sheet[..between])
        and range_at(sheet, first, query).end != size_of(sheet[..between])
    }
  } by {
    last = first + query.words.size - 1
    lies_to_one_side(sheet, between, first, alphabet)
    lies_to_one_side(sheet, after, first, alphabet)
    lies_to_one_side(sheet, before, last, alphabet)
    lies_to_one_side(sheet, between, last, alphabet)
  }
}

// A longer start of the sheet has the units of a shorter one, extended by what lies between.
proof fn units_go_on(sheet: [Char], start: Int, end: Int, alphabet: Alphabet) {
  require 0 <= start <= end <= sheet.size
  claim units_in(sheet[..end], alphabet) == extended(
    units_in(sheet[..start], alphabet),
    alphabet.tables.decomposed(sheet[start..end]),
    alphabet,
  )

  tables = alphabet.tables
  extends_in_steps(
    [],
    tables.decomposed(sheet[..start]),
    tables.decomposed(sheet[start..end]),
    alphabet,
  )
}

// The digit is a unit of its own, or else it goes on with a run of gaps.
spec fn has_added_a_digit(units: [Unit], longer: [Unit]) -> Bool {
  last = longer.size - 1
  last >= 0
    and longer[last].ends_with_digit
    and if last == units.size {
      longer[last].starts_with_digit
        and (last == 0 or longer[last - 1].ends_with_digit == units[last - 1].ends_with_digit)
    } else {
      longer.size == units.size and has_gap_at(longer, last)
    }
}

proof fn adds_a_digit(sheet: [Char], start: Int, end: Int, alphabet: Alphabet) {
  require is_a_digit(sheet, start, end, alphabet)
  claim has_added_a_digit(units_in(sheet[..start], alphabet), units_in(sheet[..end], alphabet))
  claim size_of(sheet[..start]) < size_of(sheet[..end])

  units_go_on(sheet, start, end, alphabet)
  marks_leave_digits(
    units_in(sheet[..start], alphabet),
    alphabet.tables.decomposed(sheet[start..end]),
    alphabet,
  )
}

// Marks and joiners change nothing that's said of digits, before a digit or after it.
proof fn marks_leave_digits(units: [Unit], parts: [Char], alphabet: Alphabet) {
  spec bases = parts.filter(c => is_base(c, alphabet.tables))
  spec longer = extended(units, parts, alphabet)
  claim if bases.is_empty() {
    longer.size == units.size
      and every at in 0..units.size { longer[at].ends_with_digit == units[at].ends_with_digit }
  }

  claim if bases is [digit] and digit is '0'..='9' { has_added_a_digit(units, longer) }

  decreases parts.size

  if parts.last() is some(c) { marks_leave_digits(units, parts[..parts.size - 1], alphabet) }
}

// A unit's cluster comes before an edge if the unit begins before it, and otherwise after it.
proof fn lies_to_one_side(sheet: [Char], edge: Int, index: Int, alphabet: Alphabet) {
  require is_edge(sheet, edge, alphabet.tables), 0 <= index < units_in(sheet, alphabet).size

  spec cluster = cluster_of(sheet, index, alphabet)
  claim if index < units_in(sheet[..edge], alphabet).size {
    cluster.start < cluster.end <= size_of(sheet[..edge])
  } else {
    size_of(sheet[..edge]) <= cluster.start < cluster.end
  }

  decreases sheet.size

  before = ended(sheet, alphabet.tables)
  is_a_cluster(sheet, index, alphabet)
  lies_inside(sheet, index, alphabet)
  if edge < sheet.size {
    units_go_on(sheet, edge, before.size, alphabet)
    if index < units_in(before, alphabet).size { lies_to_one_side(before, edge, index, alphabet) }
  }
}
