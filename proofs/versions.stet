// Facts about the versions of a whole text.

part of versions

// No mark moves to another letter: the text on each side of an edge is normalized by itself.
pub proof fn splits_at_edge(original: [Char], at: Int, version: Version, tables: Tables) {
  require is_edge(original, at, tables)
  claim version_of(original, version, tables)
    == version_of(original[..at], version, tables) + version_of(original[at..], version, tables)

  left = tables.decomposed(original[..at])
  right = tables.decomposed(original[at..])
  prove original == original[..at] + original[at..]
  prove tables.decomposed(original) == left + right
  if 0 < at < original.size {
    prove original[at..] == [original[at]] + original[at + 1..]
    prove right == tables.parts(original[at]) + tables.decomposed(original[at + 1..])
    prove right == [right[0]] + right[1..]
  }

  ordering.splits(left, right, tables)
  ordering.splits(
    left.filter(c => is_base_or_vowel(c, tables)),
    right.filter(c => is_base_or_vowel(c, tables)),
    tables,
  )
}

pub proof fn sizes_add(original: [Char], at: Int, version: Version, tables: Tables) {
  require is_edge(original, at, tables)
  claim size_of(version_of(original, version, tables))
    == size_of(version_of(original[..at], version, tables))
      + size_of(version_of(original[at..], version, tables))

  splits_at_edge(original, at, version, tables)
}

// The boundaries of one stretch of a text, and then of the next, are those of both.
pub proof fn boundaries_join(
  first: [Boundary],
  second: [Boundary],
  from: Int,
  before: [Char],
  after: [Char],
  tables: Tables,
) {
  require before.is_prefix_of(after), from <= before.size
  require lie_at(first, cluster_starts(before, from, tables), before, tables)
  require lie_at(second, cluster_starts(after, before.size, tables), after, tables)
  claim lie_at(first + second, cluster_starts(after, from, tables), after, tables)

  starts_join(from, before, after, tables)
  prove every at in 0..before.size + 1 { after[..at] == before[..at] }
}

proof fn starts_join(from: Int, before: [Char], after: [Char], tables: Tables) {
  require before.is_prefix_of(after), from <= before.size
  claim cluster_starts(after, from, tables)
    == cluster_starts(before, from, tables) + cluster_starts(after, before.size, tables)
  decreases after.size

  if after.size > before.size {
    starts_join(from, before, after[..after.size - 1], tables)
  } else {
    prove after == before
  }
}

// `edges` lists each edge once, in order, and nothing else.
pub proof fn lists_each_edge(original: [Char], tables: Tables) {
  spec places = edges(original, tables)
  claim places[0] == 0 and every at in places { is_edge(original, at, tables) }
  claim every i in 1..places.size {
    places[i - 1] < places[i]
      and every at in places[i - 1] + 1..places[i] { not is_edge(original, at, tables) }
  }

  decreases original.size

  if not original.is_empty() { lists_each_edge(original[..original.size - 1], tables) }
}
