// Says what a whole text's versions and boundaries are, with no thought of chunks. Only claims use
// this.

part proofs/versions

import ./offsets { Boundary, Version }
import ./ordering { canonical }
import ./tables { Tables, is_accent, is_mark }
import ./utf8 { size_of }

pub spec fn version_of(original: [Char], version: Version, tables: Tables) -> [Char] {
  parts = tables.decomposed(original)
  match version {
    :original => original
    :marked => canonical(parts, tables)
    :vowels => canonical(parts.filter(c => is_base_or_vowel(c, tables)), tables)
    :bare => parts.filter(c => is_base(c, tables))
  }
}

// A base is any character that isn't a mark.
pub spec fn is_base(c: Char, tables: Tables) -> Bool { tables.role(c) is :letter | :other }

pub spec fn is_base_or_vowel(c: Char, tables: Tables) -> Bool {
  tables.role(c) is :letter | :other | :vowel(_)
}

// The text can be cut here without parting a mark from its letter: at either end, or before a
// character whose first part is a base.
pub spec fn is_edge(original: [Char], at: Int, tables: Tables) -> Bool {
  at == 0
    or at == original.size
    or 0 < at < original.size and is_base(tables.parts(original[at])[0], tables)
}

// The clusters that have ended. That's all but the last, which may still get more marks.
pub spec fn ended(original: [Char], tables: Tables) -> [Char] {
  claim result.is_prefix_of(original) and (original.is_empty() or result.size < original.size)
  claim is_edge(original, result.size, tables)
  claim every at in result.size + 1..original.size { not is_edge(original, at, tables) }

  if original.is_empty() { return [] }
  earlier = original[..original.size - 1]
  if is_edge(original, earlier.size, tables) { earlier } else { ended(earlier, tables) }
}

// Where clusters start, from the character at `from` on, as indexes of characters.
pub spec fn cluster_starts(original: [Char], from: Int, tables: Tables) -> [Int] {
  claim every at in result { from <= at < original.size and is_edge(original, at, tables) }

  if original.is_empty() or original.size <= from { return [] }
  last = original.size - 1
  cluster_starts(original[..last], from, tables)
    + if is_edge(original, last, tables) { [last] } else { [] }
}

// All of a text's edges, in order.
pub spec fn edges(original: [Char], tables: Tables) -> [Int] {
  cluster_starts(original, 0, tables) + [original.size]
}

// The boundaries lie at these places. In every version, each comes just after what the text before
// its place has become.
pub spec fn lie_at(
  boundaries: [Boundary],
  places: [Int],
  original: [Char],
  tables: Tables,
) -> Bool {
  boundaries.size == places.size and every i, at in places {
    0 <= at <= original.size and comes_after(boundaries[i], original[..at], tables)
  }
}

pub spec fn comes_after(boundary: Boundary, before: [Char], tables: Tables) -> Bool {
  opaque
  boundary.original == size_of(before)
    and boundary.marked == size_of(version_of(before, :marked, tables))
    and boundary.vowels == size_of(version_of(before, :vowels, tables))
    and boundary.bare == size_of(version_of(before, :bare, tables))
}
