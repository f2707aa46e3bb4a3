// Says what a search of a whole sheet should find, with no thought of chunks. Only claims use this.

part proofs/units, proofs/matches, proofs/pointing, proofs/numbers

import ./alphabet { Alphabet }
import ./offsets { Span }
import ./search { Query }
import ./tokens { Base, Token }
import ./utf8 { size_of }
import ./versions { ended, is_base, is_edge }

// A token in a claim, whose marks have no limit.
pub spec data Unit {
  base: Base,
  marks: List<Char> = [],
  starts_with_digit: Bool,
  ends_with_digit: Bool,
}

pub spec fn as_units(tokens: [Token]) -> [Unit] {
  tokens.map(token => Unit {
    base: token.base,
    marks: token.marks,
    starts_with_digit: token.starts_with_digit,
    ends_with_digit: token.ends_with_digit,
  })
}

// A text's letters with their marks, its runs of gaps and its other characters.
pub spec fn units_in(text: [Char], alphabet: Alphabet) -> [Unit] {
  extended([], alphabet.tables.decomposed(text), alphabet)
}

// The units of a text that has these, and then goes on with some decomposed characters.
pub spec fn extended(units: [Unit], parts: [Char], alphabet: Alphabet) -> [Unit] {
  claim result.size >= units.size

  c = parts.last() else return units
  followed_by(extended(units, parts[..parts.size - 1], alphabet), c, alphabet)
}

pub spec fn followed_by(units: [Unit], c: Char, alphabet: Alphabet) -> [Unit] {
  role = alphabet.tables.role(c)
  leader = alphabet.leader(c)
  last = units.size - 1
  is_digit = c is '0'..='9'
  next = Unit { base: :gap, starts_with_digit: is_digit, ends_with_digit: is_digit }
  if role is :letter { return units + [Unit { ..next, base: :letter(leader) }] }
  if role is :other {
    if not alphabet.is_gap(c) { return units + [Unit { ..next, base: :other(leader) }] }
    if not has_gap_at(units, last) { return units + [next] }
    return units[..last] + [Unit { ..units[last], ends_with_digit: is_digit }]
  }

  // Joiners, stranded marks and repeated marks are ignored.
  if role is :joiner or not has_letter_at(units, last) or units[last].marks.has(leader) {
    return units
  }

  units[..last] + [Unit { ..units[last], marks: units[last].marks + [leader] }]
}

pub spec fn has_letter_at(units: [Unit], at: Int) -> Bool {
  0 <= at < units.size and units[at].base is :letter(_)
}

pub spec fn has_gap_at(units: [Unit], at: Int) -> Bool {
  0 <= at < units.size and units[at].base is :gap
}

// This unit begins between two digits, marks and joiners aside.
pub spec fn splits_a_number(units: [Unit], at: Int) -> Bool {
  0 < at < units.size and units[at - 1].ends_with_digit and units[at].starts_with_digit
}

// The characters from `start` to `end` are a digit with all the marks and joiners that follow it.
spec fn is_a_digit(sheet: [Char], start: Int, end: Int, alphabet: Alphabet) -> Bool {
  tables = alphabet.tables
  0 <= start < end <= sheet.size
    and is_edge(sheet, start, tables)
    and is_edge(sheet, end, tables)
    and tables.decomposed(sheet[start..end]).filter(c => is_base(c, tables)) is [digit]
    and digit is '0'..='9'
}

// What there is to match in some words. The gaps at either end are dropped.
pub spec fn wanted_in(words: [Char], alphabet: Alphabet) -> [Unit] {
  units = units_in(words, alphabet)
  start = if has_gap_at(units, 0) { 1 } else { 0 }
  end = if has_gap_at(units, units.size - 1) { units.size - 1 } else { units.size }
  if start < end { units[start..end] } else { [] }
}

// It's the same letter, gap or other character, with at least the same marks.
pub spec fn Unit.covers(self, wanted: Unit) -> Bool {
  @base == wanted.base and every mark in wanted.marks { @marks.has(mark) }
}

// The words match the units from `first` on.
pub spec fn fits_at(units: [Unit], first: Int, query: Query) -> Bool {
  wanted = as_units(query.words)
  end = first + wanted.size
  0 <= first
    and end <= units.size
    and (every at in 0..wanted.size { units[first + at].covers(wanted[at]) })
    and (query.scope is :anywhere
      or not has_letter_at(units, first - 1)
        and not has_letter_at(units, end)
        and not splits_a_number(units, first)
        and not splits_a_number(units, end))
}

// A span in a claim, whose offsets have no limit.
pub spec data Range { start: Int, end: Int }

pub spec fn as_ranges(spans: [Span]) -> [Range] {
  spans.map(span => Range { start: span.start, end: span.end })
}

// The bytes of the cluster in which the sheet's unit at this index begins.
pub spec fn cluster_of(sheet: [Char], index: Int, alphabet: Alphabet) -> Range {
  decreases sheet.size

  before = ended(sheet, alphabet.tables)
  if not sheet.is_empty() and index < units_in(before, alphabet).size {
    cluster_of(before, index, alphabet)
  } else {
    Range { start: size_of(before), end: size_of(sheet) }
  }
}

// This offset is at an end of the sheet, or before a character that begins with a base.
pub spec fn is_between_clusters(offset: Int, sheet: [Char], alphabet: Alphabet) -> Bool {
  any at in 0..sheet.size + 1 {
    is_edge(sheet, at, alphabet.tables) and offset == size_of(sheet[..at])
  }
}

// A match runs from the start of its first cluster to the end of its last.
pub spec fn range_at(sheet: [Char], first: Int, query: Query) -> Range {
  Range {
    start: cluster_of(sheet, first, query.alphabet).start,
    end: cluster_of(sheet, first + query.words.size - 1, query.alphabet).end,
  }
}

pub spec fn is_match(range: Range, sheet: [Char], query: Query) -> Bool {
  units = units_in(sheet, query.alphabet)
  any first in 0..units.size {
    fits_at(units, first, query) and range == range_at(sheet, first, query)
  }
}

// These are all of the matches and nothing else, in order of start and then of end, each once.
pub spec fn are_the_matches(ranges: [Range], sheet: [Char], query: Query) -> Bool {
  (every range: Range { ranges.has(range) == is_match(range, sheet, query) })
    and is_in_order(ranges)
}

pub spec fn is_in_order(ranges: [Range]) -> Bool {
  every at in 1..ranges.size {
    ranges[at - 1].start < ranges[at].start
      or ranges[at - 1].start == ranges[at].start and ranges[at - 1].end < ranges[at].end
  }
}

// The matches among the sheet's first `count` units, as a list. `lists_the_matches` proves that.
pub spec fn found_among(sheet: [Char], count: Int, query: Query) -> [Range] {
  decreases count

  first = count - query.words.size
  if first < 0 { return [] }
  earlier = found_among(sheet, count - 1, query)
  range = range_at(sheet, first, query)
  if fits_at(units_in(sheet, query.alphabet), first, query) and earlier.last() != range {
    earlier + [range]
  } else {
    earlier
  }
}

pub spec fn found_in(sheet: [Char], query: Query) -> [Range] {
  found_among(sheet, units_in(sheet, query.alphabet).size, query)
}

// The matches that end before the last cluster. More text can't change those.
pub spec fn found_so_far(sheet: [Char], query: Query) -> [Range] {
  found_among(sheet, settled_in(sheet, query.alphabet), query)
}

// How many units begin before the last cluster.
pub spec fn settled_in(sheet: [Char], alphabet: Alphabet) -> Int {
  units_in(ended(sheet, alphabet.tables), alphabet).size
}
