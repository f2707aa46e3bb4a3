// The law about words that are less fully pointed.

part of matches

// Taking a mark off the words never has them refused, and never loses a match. The mark may be part
// of a combined character. To take off several, apply this to each in turn.
pub proof fn fewer_marks_lose_nothing(
  pointed: [Char],
  plainer: [Char],
  at: Int,
  query: Query,
  plainer_query: Query,
  sheet: [Char],
) {
  spec alphabet = query.alphabet
  spec parts = alphabet.tables.decomposed(pointed)

  require 0 <= at < parts.size, not is_base(parts[at], alphabet.tables)
  require alphabet.tables.decomposed(plainer) == parts[..at] + parts[at + 1..]
  require as_units(query.words) == wanted_in(pointed, alphabet)
  require identical(plainer_query, Query { ..query, words: plainer_query.words })

  claim not wanted_in(plainer, alphabet).is_empty()
  claim if as_units(plainer_query.words) == wanted_in(plainer, alphabet) {
    every range: Range {
      if is_match(range, sheet, query) { is_match(range, sheet, plainer_query) }
    }
  }

  a_mark_only_adds(parts[..at], parts[at], parts[at + 1..], alphabet)
  prove cover(wanted_in(pointed, alphabet), wanted_in(plainer, alphabet))
  if as_units(plainer_query.words) == wanted_in(plainer, alphabet) {
    units = units_in(sheet, alphabet)
    prove every first in 0..units.size {
      if fits_at(units, first, query) {
        fits_at(units, first, plainer_query)
          and range_at(sheet, first, query) == range_at(sheet, first, plainer_query)
      }
    }
  }
}

// They're the same units, but the first may have more marks.
spec fn cover(pointed: [Unit], plainer: [Unit]) -> Bool {
  pointed.size == plainer.size and every at in 0..pointed.size { pointed[at].covers(plainer[at]) }
}

proof fn a_mark_only_adds(before: [Char], mark: Char, after: [Char], alphabet: Alphabet) {
  require not is_base(mark, alphabet.tables)
  claim cover(
    extended([], before + [mark] + after, alphabet),
    extended([], before + after, alphabet),
  )
  decreases after.size

  if after.last() is some(c) {
    rest = after[..after.size - 1]
    a_mark_only_adds(before, mark, rest, alphabet)
    still_cover(
      extended([], before + [mark] + rest, alphabet),
      extended([], before + rest, alphabet),
      c,
      alphabet,
    )
  }
}

proof fn still_cover(pointed: [Unit], plainer: [Unit], c: Char, alphabet: Alphabet) {
  require cover(pointed, plainer)
  claim cover(followed_by(pointed, c, alphabet), followed_by(plainer, c, alphabet))
}
