// Facts about the matches in a sheet that grows a character at a time.

part of matches

// The units from `from` to `to` are in a cluster that ends at this offset, and no earlier one is.
pub spec fn end_at(sheet: [Char], from: Int, to: Int, end: Int, alphabet: Alphabet) -> Bool {
  (every at in from..to { cluster_of(sheet, at, alphabet).end == end })
    and every at in 0..from { cluster_of(sheet, at, alphabet).end < end }
}

pub proof fn last_cluster_ends(sheet: [Char], alphabet: Alphabet) {
  claim end_at(
    sheet,
    settled_in(sheet, alphabet),
    units_in(sheet, alphabet).size,
    size_of(sheet),
    alphabet,
  )
}

pub proof fn lies_inside(sheet: [Char], index: Int, alphabet: Alphabet) {
  spec cluster = cluster_of(sheet, index, alphabet)
  claim 0 <= cluster.start <= cluster.end <= size_of(sheet)

  decreases sheet.size

  if not sheet.is_empty() { lies_inside(ended(sheet, alphabet.tables), index, alphabet) }
}

// What one more character does to the clusters, and to where the units are.
pub proof fn next_char(sheet: [Char], c: Char, alphabet: Alphabet) {
  spec tables = alphabet.tables
  spec longer = sheet + [c]
  spec count = units_in(sheet, alphabet).size
  claim ended(longer, tables)
    == if is_base(tables.parts(c)[0], tables) { sheet } else { ended(sheet, tables) }
  claim size_of(longer) == size_of(sheet) + c.utf8_size()
  claim every at in 0..settled_in(longer, alphabet) {
    cluster_of(longer, at, alphabet) == cluster_of(sheet, at, alphabet)
  }

  claim every at in 0..count {
    cluster_of(longer, at, alphabet).start == cluster_of(sheet, at, alphabet).start
  }

  claim every at in count..units_in(longer, alphabet).size {
    cluster_of(longer, at, alphabet).start == size_of(ended(longer, tables))
  }

  last_cluster_adds(sheet, alphabet)
}

// More text changes no match that ends before the last cluster.
pub proof fn settled_matches_stay(sheet: [Char], c: Char, count: Int, query: Query) {
  require count <= settled_in(sheet, query.alphabet)
  claim found_among(sheet + [c], count, query) == found_among(sheet, count, query)
  decreases count

  alphabet = query.alphabet
  first = count - query.words.size
  if first >= 0 {
    settled_matches_stay(sheet, c, count - 1, query)
    last_cluster_adds(sheet, alphabet)
    one_more_char(sheet, c, alphabet)
    still_fits(units_in(sheet, alphabet), alphabet.tables.parts(c), first, query)
    next_char(sheet, c, alphabet)
  }
}

proof fn still_fits(units: [Unit], parts: [Char], first: Int, query: Query) {
  spec end = first + query.words.size

  require first >= 0, end < units.size or end == units.size and has_gap_at(units, end - 1)

  claim fits_at(extended(units, parts, query.alphabet), first, query)
    == fits_at(units, first, query)

  earlier_units_stay(units, parts, query.alphabet)
}

// The last match that's been found lies among the units that have been looked at.
pub proof fn ends_no_later(sheet: [Char], count: Int, query: Query) {
  claim if found_among(sheet, count, query).last() is some(range) {
    any first in 0..count - query.words.size + 1 { range == range_at(sheet, first, query) }
  }

  decreases count

  if count >= query.words.size { ends_no_later(sheet, count - 1, query) }
}

// Later units are never in earlier clusters.
pub proof fn clusters_rise(sheet: [Char], a: Int, b: Int, alphabet: Alphabet) {
  require a <= b
  claim cluster_of(sheet, a, alphabet).start <= cluster_of(sheet, b, alphabet).start
  claim cluster_of(sheet, a, alphabet).end <= cluster_of(sheet, b, alphabet).end
  decreases sheet.size

  if not sheet.is_empty() {
    lies_inside(ended(sheet, alphabet.tables), a, alphabet)
    clusters_rise(ended(sheet, alphabet.tables), a, b, alphabet)
  }
}

proof fn comes_in_order(sheet: [Char], count: Int, query: Query) {
  claim is_in_order(found_among(sheet, count, query))
  decreases count

  first = count - query.words.size
  if first >= 0 {
    comes_in_order(sheet, count - 1, query)
    ends_no_later(sheet, count - 1, query)
    range = range_at(sheet, first, query)
    prove every at in 0..first {
      range_at(sheet, at, query).start <= range.start
        and range_at(sheet, at, query).end <= range.end
    } by {
      clusters_rise(sheet, at, first, query.alphabet)
      clusters_rise(sheet, at + query.words.size - 1, count - 1, query.alphabet)
    }
  }
}

proof fn finds_each_match(sheet: [Char], count: Int, range: Range, query: Query) {
  claim found_among(sheet, count, query).has(range)
    == any first in 0..count - query.words.size + 1 {
      fits_at(units_in(sheet, query.alphabet), first, query)
        and range == range_at(sheet, first, query)
    }

  decreases count

  if count >= query.words.size { finds_each_match(sheet, count - 1, range, query) }
}

pub proof fn lists_the_matches(sheet: [Char], query: Query) {
  claim are_the_matches(found_in(sheet, query), sheet, query)

  count = units_in(sheet, query.alphabet).size
  comes_in_order(sheet, count, query)
  prove every range: Range {
    found_in(sheet, query).has(range) == is_match(range, sheet, query)
  } by {
    finds_each_match(sheet, count, range, query)
  }
}

// Only the matches that end in the last cluster are held back.
pub proof fn holds_back_little(sheet: [Char], range: Range, query: Query) {
  require is_match(range, sheet, query), range.end < size_of(sheet)
  claim found_so_far(sheet, query).has(range)

  finds_each_match(sheet, settled_in(sheet, query.alphabet), range, query)
}

// Every match highlights whole letters with all their marks.
pub proof fn highlights_whole_clusters(sheet: [Char], range: Range, query: Query) {
  require is_match(range, sheet, query)
  claim range.start < range.end
  claim is_between_clusters(range.start, sheet, query.alphabet)
  claim is_between_clusters(range.end, sheet, query.alphabet)

  alphabet = query.alphabet
  prove every first in 0..units_in(sheet, alphabet).size {
    each = range_at(sheet, first, query)
    each.start < each.end
      and is_between_clusters(each.start, sheet, alphabet)
      and is_between_clusters(each.end, sheet, alphabet)
  } by {
    is_a_cluster(sheet, first, alphabet)
    is_a_cluster(sheet, first + query.words.size - 1, alphabet)
    clusters_rise(sheet, first, first + query.words.size - 1, alphabet)
  }
}

proof fn is_a_cluster(sheet: [Char], index: Int, alphabet: Alphabet) {
  require not sheet.is_empty(), index >= 0

  spec cluster = cluster_of(sheet, index, alphabet)
  claim cluster.start < cluster.end
  claim is_between_clusters(cluster.start, sheet, alphabet)
  claim is_between_clusters(cluster.end, sheet, alphabet)

  decreases sheet.size

  before = ended(sheet, alphabet.tables)
  if index < units_in(before, alphabet).size { is_a_cluster(before, index, alphabet) }
}
