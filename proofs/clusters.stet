// Facts about text that's written a cluster at a time.

part of clusters

// It's `earlier` with the last cluster of the original added.
spec fn Output.has_written(self, earlier: Output, original: [Char], tables: Tables) -> Bool {
  before = ended(original, tables)
  cluster = original[before.size..]
  @marked.char_list() == earlier.marked.char_list() + version_of(cluster, :marked, tables)
    and @vowels.char_list() == earlier.vowels.char_list() + version_of(cluster, :vowels, tables)
    and @bare.char_list() == earlier.bare.char_list() + version_of(cluster, :bare, tables)
    and listed(@findings)
      == listed(earlier.findings)
        + placed(mistakes_from(original, before.size, tables), size_of(before), size_of(original))
}

proof fn last_cluster_joins(original: [Char], tables: Tables) {
  spec before = ended(original, tables)
  claim every version: Version {
    version_of(original, version, tables)
      == version_of(before, version, tables) + version_of(original[before.size..], version, tables)
  } by {
    versions.splits_at_edge(original, before.size, version, tables)
  }
}

// The text ends as far from its last cluster's start as that cluster is long, in each version.
proof fn moves_past_last_cluster(start: Boundary, original: [Char], tables: Tables) {
  require comes_after(start, ended(original, tables), tables)

  spec open = original[ended(original, tables).size..]
  claim start.original == size_of(ended(original, tables))
  claim start.marked + size_of(version_of(open, :marked, tables))
    == size_of(version_of(original, :marked, tables))
  claim start.vowels + size_of(version_of(open, :vowels, tables))
    == size_of(version_of(original, :vowels, tables))
  claim start.bare + size_of(version_of(open, :bare, tables))
    == size_of(version_of(original, :bare, tables))

  at = ended(original, tables).size
  prove original[..at] == ended(original, tables)
  versions.sizes_add(original, at, :marked, tables)
  versions.sizes_add(original, at, :vowels, tables)
  versions.sizes_add(original, at, :bare, tables)
}
