// Facts about the matches in a sheet that grows a character at a time.

part of matches

// The units from `from` to `to` are in a cluster that ends at this offset, and no earlier one is.
pub spec fn end_at(sheet: [Char], from: Int, to: Int, end: Int, alphabet: Alphabet) -> Bool {
  (every at in from..to { cluster_of(sheet, at, alphabet).end == end })
    and every at in 0..from { cluster_of(sheet, at, alphabet).end < end }
}

pub proof fn last_cluster_ends(sheet: [Char], alphabet: Alphabet) {
  claim end_at(
    sheet,
    settled_in(sheet, alphabet),
    units_in(sheet, alphabet).size,
    size_of(sheet),
    alphabet,
  )

  before = ended(sheet, alphabet.tables)
  if not sheet.is_empty() {
    last_cluster_has_bytes(sheet, alphabet)
    prove every at in 0..settled_in(sheet, alphabet) {
      cluster_of(sheet, at, alphabet).end < size_of(sheet)
    } by {
      lies_inside(before, at, alphabet)
    }
  }
}

proof fn last_cluster_has_bytes(sheet: [Char], alphabet: Alphabet) {
  require not sheet.is_empty()
  claim size_of(ended(sheet, alphabet.tables)) < size_of(sheet)

  before = ended(sheet, alphabet.tables)
  prove sheet == before + [sheet[before.size]] + sheet[before.size + 1..]
}

proof fn lies_inside(sheet: [Char], index: Int, alphabet: Alphabet) {
  spec cluster = cluster_of(sheet, index, alphabet)
  claim cluster.start <= cluster.end <= size_of(sheet)

  decreases sheet.size

  if not sheet.is_empty() {
    last_cluster_has_bytes(sheet, alphabet)
    lies_inside(ended(sheet, alphabet.tables), index, alphabet)
  }
}

// What one more character does to the clusters, and to where the units are.
pub proof fn next_char(sheet: [Char], c: Char, alphabet: Alphabet) {
  spec tables = alphabet.tables
  spec longer = sheet + [c]
  spec count = units_in(sheet, alphabet).size
  claim ended(longer, tables)
    == if is_base(tables.parts(c)[0], tables) { sheet } else { ended(sheet, tables) }
  claim size_of(longer) == size_of(sheet) + c.utf8_size()
  claim every at in 0..settled_in(longer, alphabet) {
    cluster_of(longer, at, alphabet) == cluster_of(sheet, at, alphabet)
  }

  claim every at in 0..count {
    cluster_of(longer, at, alphabet).start == cluster_of(sheet, at, alphabet).start
  }

  claim every at in count..units_in(longer, alphabet).size {
    cluster_of(longer, at, alphabet).start == size_of(ended(longer, tables))
  }

  prove longer[..sheet.size] == sheet
  last_cluster_adds(sheet, alphabet)
}

// More text changes no match that ends before the last cluster.
pub proof fn settled_matches_stay(sheet: [Char], c: Char, count: Int, query: Query) {
  require count <= settled_in(sheet, query.alphabet)
  claim found_among(sheet + [c], count, query) == found_among(sheet, count, query)
  decreases count

  alphabet = query.alphabet
  first = count - query.words.size
  if first >= 0 {
    settled_matches_stay(sheet, c, count - 1, query)
    last_cluster_adds(sheet, alphabet)
    one_more_char(sheet, c, alphabet)
    still_fits(units_in(sheet, alphabet), alphabet.tables.parts(c), first, query)
    next_char(sheet, c, alphabet)
    prove range_at(sheet + [c], first, query) == range_at(sheet, first, query)
  }
}

proof fn still_fits(units: [Unit], parts: [Char], first: Int, query: Query) {
  spec end = first + query.words.size

  require first >= 0, end < units.size or end == units.size and has_gap_at(units, end - 1)

  claim fits_at(extended(units, parts, query.alphabet), first, query)
    == fits_at(units, first, query)

  earlier_units_stay(units, parts, query.alphabet)
  longer = extended(units, parts, query.alphabet)
  prove every at in 0..end { longer[at] == units[at] }
  prove as_units(query.words)[query.words.size - 1].base is not :gap
}

// The last match that's been found lies among the units that have been looked at.
pub proof fn ends_no_later(sheet: [Char], count: Int, query: Query) {
  claim if found_among(sheet, count, query).last() is some(range) {
    any first in 0..count - query.words.size + 1 { range == range_at(sheet, first, query) }
  }

  decreases count

  if count >= query.words.size { ends_no_later(sheet, count - 1, query) }
}
