// Says what a whole text's versions, boundaries and mapped ranges are, with no thought of chunks.
// Only claims use this.

part proofs/versions

import ./offsets { Boundary, Span, Version }
import ./ordering
import ./tables { Tables, is_accent, is_mark }
import ./utf8 { size_of }

pub spec fn version_of(original: [Char], version: Version, tables: Tables) -> [Char] {
  parts = tables.decomposed(original)
  match version {
    :original => original
    :marked => canonical(parts, tables)
    :vowels => canonical(parts.filter(c => is_base_or_vowel(c, tables)), tables)
    :bare => parts.filter(c => is_base(c, tables))
  }
}

// The order that's wanted. Each mark in turn moves back past the marks of a higher class.
pub spec fn canonical(chars: [Char], tables: Tables) -> [Char] {
  claim result.size == chars.size

  last = chars.last() else return []
  earlier = canonical(chars[..chars.size - 1], tables)
  at = landing(earlier, last, tables)
  earlier[..at] + [last] + earlier[at..]
}

// Where `c` stops as it moves back from the end.
pub spec fn landing(chars: [Char], c: Char, tables: Tables) -> Int {
  claim 0 <= result <= chars.size
  claim every i in result..chars.size { tables.class(chars[i]) > tables.class(c) > 0 }
  claim result == 0 or not tables.class(chars[result - 1]) > tables.class(c) > 0

  last = chars.last() else return 0
  if tables.class(last) > tables.class(c) > 0 {
    landing(chars[..chars.size - 1], c, tables)
  } else {
    chars.size
  }
}

// A base is any character that isn't a mark.
pub spec fn is_base(c: Char, tables: Tables) -> Bool { tables.role(c) is :letter | :other }

pub spec fn is_base_or_vowel(c: Char, tables: Tables) -> Bool {
  tables.role(c) is :letter | :other | :vowel(_)
}

// The text can be cut here without parting a mark from its letter: at either end, or before a
// character whose first part is a base.
pub spec fn is_edge(original: [Char], at: Int, tables: Tables) -> Bool {
  at == 0
    or at == original.size
    or 0 < at < original.size and is_base(tables.parts(original[at])[0], tables)
}

// The clusters that have ended. That's all but the last, which may still get more marks.
pub spec fn ended(original: [Char], tables: Tables) -> [Char] {
  claim result.is_prefix_of(original) and (original.is_empty() or result.size < original.size)
  claim is_edge(original, result.size, tables)
  claim every at in result.size + 1..original.size { not is_edge(original, at, tables) }

  if original.is_empty() { return [] }
  earlier = original[..original.size - 1]
  if is_edge(original, earlier.size, tables) { earlier } else { ended(earlier, tables) }
}

// Where clusters start, from the character at `from` on, as indexes of characters.
pub spec fn cluster_starts(original: [Char], from: Int, tables: Tables) -> [Int] {
  claim every at in result { from <= at < original.size and is_edge(original, at, tables) }

  if original.is_empty() or original.size <= from { return [] }
  last = original.size - 1
  cluster_starts(original[..last], from, tables)
    + if is_edge(original, last, tables) { [last] } else { [] }
}

// All of a text's edges, in order.
pub spec fn edges(original: [Char], tables: Tables) -> [Int] {
  cluster_starts(original, 0, tables) + [original.size]
}

// The boundaries lie at these places. In every version, each comes just after what the text before
// its place has become.
pub spec fn lie_at(
  boundaries: [Boundary],
  places: [Int],
  original: [Char],
  tables: Tables,
) -> Bool {
  boundaries.size == places.size and every i, at in places {
    0 <= at <= original.size and comes_after(boundaries[i], original[..at], tables)
  }
}

pub spec fn comes_after(boundary: Boundary, before: [Char], tables: Tables) -> Bool {
  opaque
  boundary.original == size_of(before)
    and boundary.marked == size_of(version_of(before, :marked, tables))
    and boundary.vowels == size_of(version_of(before, :vowels, tables))
    and boundary.bare == size_of(version_of(before, :bare, tables))
}

// Where a place in the original is in a version, in bytes.
pub spec fn offset_of(original: [Char], at: Int, version: Version, tables: Tables) -> Int {
  require 0 <= at <= original.size

  size_of(version_of(original[..at], version, tables))
}

// The characters from `first` to `last` are whole clusters, and the fewest that cover the span.
pub spec fn just_covers(
  original: [Char],
  first: Int,
  last: Int,
  span: Span,
  source: Version,
  tables: Tables,
) -> Bool {
  0 <= first < last <= original.size
    and is_edge(original, first, tables)
    and is_edge(original, last, tables)
    and offset_of(original, first, source, tables) <= span.start
    and span.end <= offset_of(original, last, source, tables)
    and every at in first + 1..last {
      if is_edge(original, at, tables) {
        span.start < offset_of(original, at, source, tables) < span.end
      }
    }
}

// `mapped` is where those clusters are in the `target` version.
pub spec fn is_mapped(
  original: [Char],
  span: Span,
  source: Version,
  mapped: Span,
  target: Version,
  tables: Tables,
) -> Bool {
  any first in 0..original.size {
    any last in 0..original.size + 1 {
      just_covers(original, first, last, span, source, tables)
        and mapped.start == offset_of(original, first, target, tables)
        and mapped.end == offset_of(original, last, target, tables)
    }
  }
}
