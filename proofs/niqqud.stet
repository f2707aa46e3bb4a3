// Laws about whole texts. Nothing calls these functions, which make the calls that a C program
// does.

part of niqqud

// However a text is cut, its fully marked version is its decomposition in the canonical order. So
// the lemmas in proofs/ordering.stet hold of it.
pub fn marked_version(edit normalizer: Normalizer, chunks: [List<u8>]) -> Text {
  proved require normalizer.is_fresh()
  spec tables = old normalizer.tables
  claim identical(normalizer.tables, tables)
  claim succeeds == is_utf8(chunks.flat_map(chunk => chunk))
  claim if succeeds { normalizer.is_fresh() }
  claim if succeeds {
    chars_of(result.bytes)
      == canonical(tables.decomposed(chars_of(chunks.flat_map(chunk => chunk))), tables)
  }

  var marked = ""
  spec var used = List<u8>()
  for at, chunk in chunks {
    invariant identical(normalizer.tables, tables)
    invariant normalizer.partial.is_empty() or not is_utf8(normalizer.partial)
    invariant is_utf8(used) and used + normalizer.partial == chunks[..at].flat_map(each => each)
    invariant is_divided(
      tables.decomposed(chars_of(used)),
      chars_of(marked.bytes),
      normalizer.progress.cluster,
      tables,
    )

    spec all = normalizer.partial + chunk
    spec open = normalizer.progress.cluster
    prove chunks == chunks[..at] + [chunk] + chunks[at + 1..]
    prove chunks.flat_map(each => each) == used + all + chunks[at + 1..].flat_map(each => each)
    proof utf8.middle_begins(used, all, chunks[at + 1..].flat_map(each => each))
    output = normalizer.push(chunk)
    spec more = all[..all.size - normalizer.partial.size]
    proof chars_join(used, more)
    proof chars_join(marked.bytes, output.marked.bytes)
    proof lists_its_chars(output.marked)
    prove tables.decomposed(chars_of(used + more))
      == tables.decomposed(chars_of(used)) + tables.decomposed(chars_of(more))
    proof clusters.divides_again(
      tables.decomposed(chars_of(used)),
      chars_of(marked.bytes),
      open,
      tables.decomposed(chars_of(more)),
      output.marked.char_list(),
      normalizer.progress.cluster,
      tables,
    )
    prove chunks[..at + 1] == chunks[..at] + [chunk]
    prove used + more + normalizer.partial == used + all
    spec used = used + more
    marked += output.marked
  }

  proof clusters.closing_completes(
    tables.decomposed(chars_of(used)),
    chars_of(marked.bytes),
    normalizer.progress.cluster,
    tables,
  )
  proof utf8.rest_is_valid(used, normalizer.partial)
  output = normalizer.finish()
  proof chars_join(marked.bytes, output.marked.bytes)
  proof lists_its_chars(output.marked)
  prove used == chunks.flat_map(chunk => chunk)
  marked + output.marked
}

// Normalizing the fully marked version again changes nothing, however either text is cut.
pub fn normalize_twice(
  edit normalizer: Normalizer,
  chunks: [List<u8>],
  again: [List<u8>],
) -> (Text, Text) {
  proved require normalizer.is_fresh()
  claim succeeds
    == (is_utf8(chunks.flat_map(chunk => chunk)) and is_utf8(again.flat_map(chunk => chunk)))
  claim if succeeds and again.flat_map(chunk => chunk) == result.0.bytes {
    chars_of(result.1.bytes) == chars_of(result.0.bytes)
  }

  proof is_a_fixed_point(chars_of(chunks.flat_map(chunk => chunk)), normalizer.tables)
  once = marked_version(edit normalizer, chunks)
  twice = marked_version(edit normalizer, again)
  (once, twice)
}

proof fn is_a_fixed_point(chars: [Char], tables: Tables) {
  spec once = canonical(tables.decomposed(chars), tables)
  claim canonical(tables.decomposed(once), tables) == once

  parts = tables.decomposed(chars)
  prove every c in parts { tables.expansion(c) is none }
  prove every c in once { tables.expansion(c) is none } by {
    ordering.loses_nothing(parts, c, tables)
  }

  plain_text_stays(once, tables)
  ordering.is_idempotent(parts, tables)
}

proof fn plain_text_stays(chars: [Char], tables: Tables) {
  require every c in chars { tables.expansion(c) is none }
  claim tables.decomposed(chars) == chars
}
