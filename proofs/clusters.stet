// Facts about text that's written a cluster at a time.

part of clusters

// It's `earlier` with each version of these characters added.
spec fn Output.has_written(self, earlier: Output, chars: [Char], tables: Tables) -> Bool {
  @marked.char_list() == earlier.marked.char_list() + version_of(chars, :marked, tables)
    and @vowels.char_list() == earlier.vowels.char_list() + version_of(chars, :vowels, tables)
    and @bare.char_list() == earlier.bare.char_list() + version_of(chars, :bare, tables)
}

// Each version can be made from the one before it.
proof fn thins_out(original: [Char], tables: Tables) {
  spec marked = version_of(original, :marked, tables)
  spec vowels = version_of(original, :vowels, tables)
  claim vowels == canonical(marked.filter(c => not is_accent(tables.role(c))), tables)
  claim version_of(original, :bare, tables) == vowels.filter(c => not is_mark(tables.role(c)))

  parts = tables.decomposed(original)
  ordering.sorts_again(parts, c => is_base_or_vowel(c, tables), tables)
  ordering.class_zero_is_unsorted(
    parts.filter(c => is_base_or_vowel(c, tables)),
    c => is_base(c, tables),
    tables,
  )
  bases_are_kept(parts, tables)
  filter_same(marked, c => not is_accent(tables.role(c)), c => is_base_or_vowel(c, tables))
  filter_same(vowels, c => not is_mark(tables.role(c)), c => is_base(c, tables))
}

proof fn bases_are_kept(parts: [Char], tables: Tables) {
  claim parts.filter(c => is_base_or_vowel(c, tables)).filter(c => is_base(c, tables))
    == parts.filter(c => is_base(c, tables))
}

proof fn last_cluster_joins(original: [Char], tables: Tables) {
  spec before = ended(original, tables)
  claim every version: Version {
    version_of(original, version, tables)
      == version_of(before, version, tables) + version_of(original[before.size..], version, tables)
  } by {
    versions.splits_at_edge(original, before.size, version, tables)
  }
}
