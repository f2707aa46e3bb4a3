// Says what a search of a whole sheet should find, with no thought of chunks. Only claims use this.

part proofs/units

import ./alphabet { Alphabet }
import ./tokens { Base, Token }

// A token in a claim, whose marks have no limit.
pub spec data Unit { base: Base, marks: List<Char> = [] }

pub spec fn as_units(tokens: [Token]) -> [Unit] {
  tokens.map(token => Unit { base: token.base, marks: token.marks })
}

// A text's letters with their marks, its runs of gaps and its other characters.
pub spec fn units_in(text: [Char], alphabet: Alphabet) -> [Unit] {
  extended([], alphabet.tables.decomposed(text), alphabet)
}

// The units of a text that has these, and then goes on with some decomposed characters.
pub spec fn extended(units: [Unit], parts: [Char], alphabet: Alphabet) -> [Unit] {
  claim result.size >= units.size

  c = parts.last() else return units
  followed_by(extended(units, parts[..parts.size - 1], alphabet), c, alphabet)
}

pub spec fn followed_by(units: [Unit], c: Char, alphabet: Alphabet) -> [Unit] {
  role = alphabet.tables.role(c)
  leader = alphabet.leader(c)
  last = units.size - 1
  if role is :letter { return units + [Unit { base: :letter(leader) }] }
  if role is :other and not alphabet.is_gap(c) { return units + [Unit { base: :other(leader) }] }
  if role is :other {
    return if has_gap_at(units, last) { units } else { units + [Unit { base: :gap }] }
  }

  // Joiners, stranded marks and repeated marks are ignored.
  if role is :joiner or not has_letter_at(units, last) or units[last].marks.has(leader) {
    return units
  }

  units[..last] + [Unit { base: units[last].base, marks: units[last].marks + [leader] }]
}

pub spec fn has_letter_at(units: [Unit], at: Int) -> Bool {
  0 <= at < units.size and units[at].base is :letter(_)
}

pub spec fn has_gap_at(units: [Unit], at: Int) -> Bool {
  0 <= at < units.size and units[at].base is :gap
}

// What there is to match in some words. The gaps at either end are dropped.
pub spec fn wanted_in(words: [Char], alphabet: Alphabet) -> [Unit] {
  units = units_in(words, alphabet)
  start = if has_gap_at(units, 0) { 1 } else { 0 }
  end = if has_gap_at(units, units.size - 1) { units.size - 1 } else { units.size }
  if start < end { units[start..end] } else { [] }
}

// It's the same letter, gap or other character, with at least the same marks.
pub spec fn Unit.covers(self, wanted: Unit) -> Bool {
  @base == wanted.base and every mark in wanted.marks { @marks.has(mark) }
}
