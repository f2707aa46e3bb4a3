// Laws about mapping a range of a whole text. Nothing calls `highlight`, which makes the calls that
// a C program does.

part of niqqud

// Any range of any version can be mapped to any other. It comes out as the clusters that it
// touches: whole letters with all their marks, and no others.
pub fn highlight(
  edit normalizer: Normalizer,
  chunks: [List<u8>],
  span: Span,
  source: Version,
  target: Version,
) -> Span {
  proved require normalizer.is_fresh()
  spec tables = old normalizer.tables
  spec original = chars_of(joined(chunks))
  claim succeeds
    == (is_utf8(joined(chunks))
      and 0 <= span.start < span.end <= size_of(version_of(original, source, tables)))
  claim if succeeds { is_mapped(original, span, source, result, target, tables) }

  boundaries = normalize_chunks(edit normalizer, chunks).boundaries
  proof has_both_ends(boundaries, original, source, tables)
  mapped = map_span(boundaries, span, source, target)
  prove every i in 1..boundaries.size {
    every j in 1..boundaries.size {
      if boundaries[i - 1].offset(source) <= span.start < boundaries[i].offset(source)
          and mapped.start == boundaries[i - 1].offset(target)
          and boundaries[j - 1].offset(source) < span.end <= boundaries[j].offset(source)
          and mapped.end == boundaries[j].offset(target) {
        is_mapped(original, span, source, mapped, target, tables)
      }
    }
  } by {
    is_mapped_between(boundaries, i, j, original, span, source, mapped, target, tables)
  }

  mapped
}

// The bytes of a version between two edges are just what the clusters between them become. So what
// is highlighted in the original is what was matched.
pub proof fn range_holds_its_clusters(
  bytes: [u8],
  original: [Char],
  first: Int,
  last: Int,
  version: Version,
  tables: Tables,
) {
  require is_utf8(bytes), chars_of(bytes) == version_of(original, version, tables)
  require first <= last, is_edge(original, first, tables), is_edge(original, last, tables)

  spec start = offset_of(original, first, version, tables)
  spec end = offset_of(original, last, version, tables)
  claim 0 <= start <= end <= bytes.size
    and is_utf8(bytes[start..end])
    and chars_of(bytes[start..end]) == version_of(original[first..last], version, tables)

  // Cut the text at `last`, and then what comes before that at `first`.
  versions.splits_at_edge(original, last, version, tables)
  versions.splits_at_edge(original[..last], first, version, tables)
  utf8.cuts_after(
    bytes,
    version_of(original[..last], version, tables),
    version_of(original[last..], version, tables),
  )
  utf8.cuts_after(
    bytes[..end],
    version_of(original[..first], version, tables),
    version_of(original[first..last], version, tables),
  )
}

proof fn has_offset(
  boundaries: [Boundary],
  i: Int,
  original: [Char],
  version: Version,
  tables: Tables,
) {
  require lie_at(boundaries, edges(original, tables), original, tables), 0 <= i < boundaries.size
  claim boundaries[i].offset(version)
    == offset_of(original, edges(original, tables)[i], version, tables)
}

proof fn has_both_ends(boundaries: [Boundary], original: [Char], version: Version, tables: Tables) {
  require lie_at(boundaries, edges(original, tables), original, tables)
  claim not boundaries.is_empty() and boundaries[0].offset(version) == 0
  claim boundaries[boundaries.size - 1].offset(version)
    == size_of(version_of(original, version, tables))

  versions.lists_each_edge(original, tables)
}

proof fn offsets_rise(original: [Char], a: Int, b: Int, version: Version, tables: Tables) {
  require is_edge(original, a, tables), is_edge(original, b, tables)
  claim if a <= b {
    offset_of(original, a, version, tables) <= offset_of(original, b, version, tables)
  }

  if a <= b { versions.sizes_add(original[..b], a, version, tables) }
}

proof fn is_mapped_between(
  boundaries: [Boundary],
  i: Int,
  j: Int,
  original: [Char],
  span: Span,
  source: Version,
  mapped: Span,
  target: Version,
  tables: Tables,
) {
  require lie_at(boundaries, edges(original, tables), original, tables)
  require 0 < i < boundaries.size, 0 < j < boundaries.size, span.start < span.end
  require boundaries[i - 1].offset(source) <= span.start < boundaries[i].offset(source)
  require boundaries[j - 1].offset(source) < span.end <= boundaries[j].offset(source)
  require mapped.start == boundaries[i - 1].offset(target),
    mapped.end == boundaries[j].offset(target)
  claim is_mapped(original, span, source, mapped, target, tables)

  places = edges(original, tables)
  first = places[i - 1]
  last = places[j]
  versions.lists_each_edge(original, tables)
  has_offset(boundaries, i - 1, original, source, tables)
  has_offset(boundaries, i, original, source, tables)      // The first cluster ends here.
  has_offset(boundaries, j - 1, original, source, tables)  // The last cluster starts here.
  has_offset(boundaries, j, original, source, tables)
  has_offset(boundaries, i - 1, original, target, tables)
  offsets_rise(original, last, first, source, tables)
  prove every at in first + 1..last {
    if is_edge(original, at, tables) {
      span.start < offset_of(original, at, source, tables) < span.end
    }
  } by {
    // No edge lies between two boundaries that are neighbors, and offsets never fall.
    prove places[i] <= at <= places[j - 1]
    offsets_rise(original, places[i], at, source, tables)      // So it's after the span's start,
    offsets_rise(original, at, places[j - 1], source, tables)  // and before its end.
  }
}
