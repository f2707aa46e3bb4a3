// Facts about the versions of a whole text.

part of versions

// No mark moves to another letter: the text on each side of an edge is normalized by itself.
pub proof fn splits_at_edge(original: [Char], at: Int, version: Version, tables: Tables) {
  require is_edge(original, at, tables)
  claim version_of(original, version, tables)
    == version_of(original[..at], version, tables) + version_of(original[at..], version, tables)

  left = tables.decomposed(original[..at])
  right = tables.decomposed(original[at..])
  prove original == original[..at] + original[at..]
  prove tables.decomposed(original) == left + right
  if 0 < at < original.size {
    prove original[at..] == [original[at]] + original[at + 1..]
    prove right == tables.parts(original[at]) + tables.decomposed(original[at + 1..])
    prove right == [right[0]] + right[1..]
  }

  ordering.splits(left, right, tables)
  ordering.splits(
    left.filter(c => is_base_or_vowel(c, tables)),
    right.filter(c => is_base_or_vowel(c, tables)),
    tables,
  )
}
