// Facts about the units of a text.

part of matches

pub proof fn extends_in_steps(units: [Unit], first: [Char], second: [Char], alphabet: Alphabet) {
  claim extended(units, first + second, alphabet)
    == extended(extended(units, first, alphabet), second, alphabet)
  decreases second.size

  if not second.is_empty() {
    extends_in_steps(units, first, second[..second.size - 1], alphabet)
  }
}

pub proof fn one_more_char(text: [Char], c: Char, alphabet: Alphabet) {
  claim units_in(text + [c], alphabet)
    == extended(units_in(text, alphabet), alphabet.tables.parts(c), alphabet)

  extends_in_steps([], alphabet.tables.decomposed(text), alphabet.tables.parts(c), alphabet)
}

// A run of gaps is one unit.
pub proof fn gaps_are_apart(parts: [Char], alphabet: Alphabet) {
  spec units = extended([], parts, alphabet)
  claim every at in 1..units.size { not (units[at - 1].base is :gap and units[at].base is :gap) }

  decreases parts.size

  if not parts.is_empty() { gaps_are_apart(parts[..parts.size - 1], alphabet) }
}

// Only the last unit makes a difference to what follows.
pub proof fn extends_the_end(start: [Unit], end: [Unit], parts: [Char], alphabet: Alphabet) {
  require start.is_empty() or not end.is_empty()
  claim extended(start + end, parts, alphabet) == start + extended(end, parts, alphabet)
  decreases parts.size

  if parts.last() is some(c) {
    extends_the_end(start, end, parts[..parts.size - 1], alphabet)
  }
}

// More text can only add units, give marks to the last one, or go on with its run of gaps.
proof fn earlier_units_stay(units: [Unit], parts: [Char], alphabet: Alphabet) {
  spec longer = extended(units, parts, alphabet)
  claim every at in 0..units.size {
    longer[at].base == units[at].base
      and longer[at].starts_with_digit == units[at].starts_with_digit
      and (longer[at].ends_with_digit == units[at].ends_with_digit or has_gap_at(units, at))
      and (longer[at].marks == units[at].marks or has_letter_at(units, at))
      and (longer[at] == units[at] or at == units.size - 1)
  }

  decreases parts.size

  if not parts.is_empty() { earlier_units_stay(units, parts[..parts.size - 1], alphabet) }
}

// A base begins a new unit, unless it goes on with a run of gaps. Either way it ends those before.
proof fn a_base_ends_the_units(units: [Unit], parts: [Char], alphabet: Alphabet) {
  require not parts.is_empty(), is_base(parts[0], alphabet.tables)

  spec longer = extended(units, parts, alphabet)
  claim every at in 0..units.size {
    longer[at] == units[at]
      or at == units.size - 1 and has_gap_at(units, at) and has_gap_at(longer, at)
  }

  claim longer.size > units.size or has_gap_at(units, units.size - 1)
}

// The last cluster adds units, unless it goes on with a run of gaps.
pub proof fn last_cluster_adds(sheet: [Char], alphabet: Alphabet) {
  spec units = units_in(sheet, alphabet)
  spec count = settled_in(sheet, alphabet)
  claim count <= units.size
  claim count == 0 or count < units.size or has_gap_at(units, count - 1)

  tables = alphabet.tables
  before = ended(sheet, tables)
  open = sheet[before.size..]
  extends_in_steps([], tables.decomposed(before), tables.decomposed(open), alphabet)
  if not before.is_empty() {
    prove open == [open[0]] + open[1..]
    a_base_ends_the_units(units_in(before, alphabet), tables.decomposed(open), alphabet)
  }
}
