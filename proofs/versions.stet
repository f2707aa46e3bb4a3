// Facts about the versions of a whole text.

part of versions

// No mark moves to another letter: the text on each side of an edge is normalized by itself.
pub proof fn splits_at_edge(original: [Char], at: Int, version: Version, tables: Tables) {
  require is_edge(original, at, tables)
  claim version_of(original, version, tables)
    == version_of(original[..at], version, tables) + version_of(original[at..], version, tables)

  left = tables.decomposed(original[..at])
  right = tables.decomposed(original[at..])
  prove original == original[..at] + original[at..]
  prove tables.decomposed(original) == left + right
  if 0 < at < original.size {
    prove original[at..] == [original[at]] + original[at + 1..]
    prove right == tables.parts(original[at]) + tables.decomposed(original[at + 1..])
    prove right == [right[0]] + right[1..]
  }

  ordering.splits(left, right, tables)
  ordering.splits(
    left.filter(c => is_base_or_vowel(c, tables)),
    right.filter(c => is_base_or_vowel(c, tables)),
    tables,
  )
}

// The three versions have the same letters, spaces and punctuation as the decomposed original.
pub proof fn have_the_same_letters(original: [Char], version: Version, tables: Tables) {
  require version is not :original
  claim version_of(original, version, tables).filter(c => is_base(c, tables))
    == tables.decomposed(original).filter(c => is_base(c, tables))

  parts = tables.decomposed(original)
  ordering.class_zero_is_unsorted(parts, c => is_base(c, tables), tables)
  ordering.class_zero_is_unsorted(
    parts.filter(c => is_base_or_vowel(c, tables)),
    c => is_base(c, tables),
    tables,
  )
  bases_are_kept(parts, tables)
  filter_all(parts.filter(c => is_base(c, tables)), c => is_base(c, tables))
}

// Each version can be made from the one before it.
pub proof fn thins_out(original: [Char], tables: Tables) {
  spec marked = version_of(original, :marked, tables)
  spec vowels = version_of(original, :vowels, tables)
  claim vowels == canonical(marked.filter(c => not is_accent(tables.role(c))), tables)
  claim version_of(original, :bare, tables) == vowels.filter(c => not is_mark(tables.role(c)))

  parts = tables.decomposed(original)
  ordering.sorts_again(parts, c => is_base_or_vowel(c, tables), tables)
  ordering.class_zero_is_unsorted(
    parts.filter(c => is_base_or_vowel(c, tables)),
    c => is_base(c, tables),
    tables,
  )
  bases_are_kept(parts, tables)
  filter_same(marked, c => not is_accent(tables.role(c)), c => is_base_or_vowel(c, tables))
  filter_same(vowels, c => not is_mark(tables.role(c)), c => is_base(c, tables))
}

proof fn bases_are_kept(parts: [Char], tables: Tables) {
  claim parts.filter(c => is_base_or_vowel(c, tables)).filter(c => is_base(c, tables))
    == parts.filter(c => is_base(c, tables))
}

// It makes no difference whether a combined character or its parts were typed.
pub proof fn parts_are_as_good(
  before: [Char],
  c: Char,
  after: [Char],
  version: Version,
  tables: Tables,
) {
  require version is not :original
  claim version_of(before + [c] + after, version, tables)
    == version_of(before + tables.parts(c) + after, version, tables)

  plain_text_stays(tables.parts(c), tables)
}

// Nor does the order of two neighboring marks of different classes.
pub proof fn marks_can_swap(
  before: [Char],
  a: Char,
  b: Char,
  after: [Char],
  version: Version,
  tables: Tables,
) {
  require version is not :original, tables.parts(a) == [a], tables.parts(b) == [b]
  require tables.class(a) > tables.class(b) > 0
  claim version_of(before + [a, b] + after, version, tables)
    == version_of(before + [b, a] + after, version, tables)

  left = tables.decomposed(before)
  right = tables.decomposed(after)
  prove tables.decomposed(before + [a, b] + after) == left + [a, b] + right
  prove tables.decomposed(before + [b, a] + after) == left + [b, a] + right
  ordering.neighbors_swap(left, a, b, right, tables)
  thins_out(before + [a, b] + after, tables)
  thins_out(before + [b, a] + after, tables)
}

// Adding a joiner anywhere changes neither of the search versions.
pub proof fn joiners_are_dropped(
  before: [Char],
  joiner: Char,
  after: [Char],
  version: Version,
  tables: Tables,
) {
  require version is :vowels | :bare
  require tables.role(joiner) is :joiner, tables.parts(joiner) == [joiner]
  claim version_of(before + [joiner] + after, version, tables)
    == version_of(before + after, version, tables)

  prove tables.decomposed(before + [joiner] + after)
    == tables.decomposed(before) + [joiner] + tables.decomposed(after)
}

pub proof fn plain_text_stays(chars: [Char], tables: Tables) {
  require every c in chars { tables.expansion(c) is none }
  claim tables.decomposed(chars) == chars
}

pub proof fn sizes_add(original: [Char], at: Int, version: Version, tables: Tables) {
  require is_edge(original, at, tables)
  claim size_of(version_of(original, version, tables))
    == size_of(version_of(original[..at], version, tables))
      + size_of(version_of(original[at..], version, tables))

  splits_at_edge(original, at, version, tables)
}

// The boundaries of one stretch of a text, and then of the next, are those of both.
pub proof fn boundaries_join(
  first: [Boundary],
  second: [Boundary],
  from: Int,
  before: [Char],
  after: [Char],
  tables: Tables,
) {
  require before.is_prefix_of(after), from <= before.size
  require lie_at(first, cluster_starts(before, from, tables), before, tables)
  require lie_at(second, cluster_starts(after, before.size, tables), after, tables)
  claim lie_at(first + second, cluster_starts(after, from, tables), after, tables)

  starts_join(from, before, after, tables)
}

proof fn starts_join(from: Int, before: [Char], after: [Char], tables: Tables) {
  require before.is_prefix_of(after), from <= before.size
  claim cluster_starts(after, from, tables)
    == cluster_starts(before, from, tables) + cluster_starts(after, before.size, tables)
  decreases after.size

  if after.size > before.size { starts_join(from, before, after[..after.size - 1], tables) }
}

// `edges` lists each edge once, in order, and nothing else.
pub proof fn lists_each_edge(original: [Char], tables: Tables) {
  spec places = edges(original, tables)
  claim places[0] == 0 and every at in places { is_edge(original, at, tables) }
  claim every i in 1..places.size {
    places[i - 1] < places[i]
      and every at in places[i - 1] + 1..places[i] { not is_edge(original, at, tables) }
  }

  decreases original.size

  if not original.is_empty() { lists_each_edge(original[..original.size - 1], tables) }
}
