// Facts about text that's written a cluster at a time.

part of clusters

// It's `earlier` with the last cluster of the original added.
spec fn Output.has_written(self, earlier: Output, original: [Char], tables: Tables) -> Bool {
  before = ended(original, tables)
  cluster = original[before.size..]
  @marked.char_list() == earlier.marked.char_list() + version_of(cluster, :marked, tables)
    and @vowels.char_list() == earlier.vowels.char_list() + version_of(cluster, :vowels, tables)
    and @bare.char_list() == earlier.bare.char_list() + version_of(cluster, :bare, tables)
    and listed(@findings)
      == listed(earlier.findings)
        + placed(mistakes_from(original, before.size, tables), size_of(before), size_of(original))
}

// Each version can be made from the one before it.
proof fn thins_out(original: [Char], tables: Tables) {
  spec marked = version_of(original, :marked, tables)
  spec vowels = version_of(original, :vowels, tables)
  claim vowels == canonical(marked.filter(c => not is_accent(tables.role(c))), tables)
  claim version_of(original, :bare, tables) == vowels.filter(c => not is_mark(tables.role(c)))

  parts = tables.decomposed(original)
  ordering.sorts_again(parts, c => is_base_or_vowel(c, tables), tables)
  ordering.class_zero_is_unsorted(
    parts.filter(c => is_base_or_vowel(c, tables)),
    c => is_base(c, tables),
    tables,
  )
  bases_are_kept(parts, tables)
  filter_same(marked, c => not is_accent(tables.role(c)), c => is_base_or_vowel(c, tables))
  filter_same(vowels, c => not is_mark(tables.role(c)), c => is_base(c, tables))
}

proof fn bases_are_kept(parts: [Char], tables: Tables) {
  claim parts.filter(c => is_base_or_vowel(c, tables)).filter(c => is_base(c, tables))
    == parts.filter(c => is_base(c, tables))
}

proof fn last_cluster_joins(original: [Char], tables: Tables) {
  spec before = ended(original, tables)
  claim every version: Version {
    version_of(original, version, tables)
      == version_of(before, version, tables) + version_of(original[before.size..], version, tables)
  } by {
    versions.splits_at_edge(original, before.size, version, tables)
  }
}

// The text ends as far from its last cluster's start as that cluster is long, in each version.
proof fn moves_past_last_cluster(start: Boundary, original: [Char], tables: Tables) {
  require comes_after(start, ended(original, tables), tables)

  spec open = original[ended(original, tables).size..]
  claim start.original == size_of(ended(original, tables))
  claim start.marked + size_of(version_of(open, :marked, tables))
    == size_of(version_of(original, :marked, tables))
  claim start.vowels + size_of(version_of(open, :vowels, tables))
    == size_of(version_of(original, :vowels, tables))
  claim start.bare + size_of(version_of(open, :bare, tables))
    == size_of(version_of(original, :bare, tables))

  at = ended(original, tables).size
  prove original[..at] == ended(original, tables)
  versions.sizes_add(original, at, :marked, tables)
  versions.sizes_add(original, at, :vowels, tables)
  versions.sizes_add(original, at, :bare, tables)
}
