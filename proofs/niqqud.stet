// Laws about whole texts. Nothing calls these functions, which make the calls that a C program
// does.

part of niqqud

spec fn joined(chunks: [List<u8>]) -> [u8] { chunks.flat_map(chunk => chunk) }

// What each law needs to know about its next chunk. No chunk of a valid text is refused.
proof fn next_chunk(chunks: [List<u8>], at: Int) {
  require 0 <= at < chunks.size

  spec so_far = joined(chunks[..at]) + chunks[at]
  claim joined(chunks[..at + 1]) == so_far
  claim if is_utf8(joined(chunks)) { begins_utf8(so_far) }

  prove chunks[..at + 1] == chunks[..at] + [chunks[at]]
  prove chunks == chunks[..at + 1] + chunks[at + 1..]
  utf8.could_go_on(so_far, Rest { bytes: joined(chunks[at + 1..]) })
}

// However a text is cut, it's accepted if it's UTF-8, and its results are the ones that
// versions.stet and mistakes.stet describe. So the lemmas in proofs/ hold of them.
pub fn normalize_chunks(edit normalizer: Normalizer, chunks: [List<u8>]) -> Output {
  proved require normalizer.is_fresh()
  spec tables = old normalizer.tables
  spec original = chars_of(joined(chunks))
  claim identical(normalizer.tables, tables)
  claim succeeds == is_utf8(joined(chunks))
  claim if succeeds { normalizer.is_fresh() }
  claim if succeeds {
    result.marked.char_list() == version_of(original, :marked, tables)
      and result.vowels.char_list() == version_of(original, :vowels, tables)
      and result.bare.char_list() == version_of(original, :bare, tables)
  }

  claim if succeeds {
    lie_at(result.boundaries, edges(original, tables), original, tables)
  }

  claim if succeeds { listed(result.findings) == findings_in(original, tables) }

  var whole = Output {}
  for at, chunk in chunks {
    invariant identical(normalizer.tables, tables)
    invariant normalizer.decoder.pushed() == joined(chunks[..at])
    invariant whole.extends([], ended(normalizer.progress.chars, tables), tables)
    invariant lie_at(
      whole.boundaries,
      cluster_starts(normalizer.progress.chars, 0, tables),
      normalizer.progress.chars,
      tables,
    )

    proof next_chunk(chunks, at)
    spec before = normalizer.progress.chars
    output = normalizer.push(chunk)
    proof versions.boundaries_join(
      whole.boundaries,
      output.boundaries,
      0,
      before,
      normalizer.progress.chars,
      tables,
    )
    append(edit whole, output)
  }

  append(edit whole, normalizer.finish())
  whole
}

fn append(edit whole: Output, next: Output) {
  claim whole.marked.char_list() == (old whole).marked.char_list() + next.marked.char_list()
  claim whole.vowels.char_list() == (old whole).vowels.char_list() + next.vowels.char_list()
  claim whole.bare.char_list() == (old whole).bare.char_list() + next.bare.char_list()
  claim whole.boundaries == (old whole).boundaries + next.boundaries
  claim listed(whole.findings) == listed((old whole).findings) + listed(next.findings)

  whole.marked += next.marked
  whole.vowels += next.vowels
  whole.bare += next.bare
  whole.boundaries += next.boundaries
  whole.findings += next.findings
}

// The fully marked version is always accepted again, and comes out the same, however either text
// is cut.
pub fn normalize_twice(
  edit normalizer: Normalizer,
  chunks: [List<u8>],
  again: [List<u8>],
) -> (Text, Text) {
  proved require normalizer.is_fresh()
  claim succeeds == (is_utf8(joined(chunks)) and is_utf8(joined(again)))
  claim if succeeds and joined(again) == result.0.bytes { result.1 == result.0 }

  proof is_a_fixed_point(chars_of(joined(chunks)), normalizer.tables)
  once = normalize_chunks(edit normalizer, chunks).marked
  twice = normalize_chunks(edit normalizer, again).marked
  proof lists_its_chars(once)
  proof utf8_back(once.bytes, twice.bytes)
  (once, twice)
}

// `push` and `finish` may only panic in `advanced`, which lets through every offset under 2^63.
pub fn advance_within_limit(offset: Int, size: Int) -> Int {
  proved require offset >= 0, size >= 0, offset + size <= Int.max_value()
  claim never panics
  claim result == offset + size

  advanced(offset, size)
}

proof fn is_a_fixed_point(chars: [Char], tables: Tables) {
  spec once = canonical(tables.decomposed(chars), tables)
  claim canonical(tables.decomposed(once), tables) == once

  parts = tables.decomposed(chars)
  prove every c in parts { tables.expansion(c) is none }
  prove every c in once { tables.expansion(c) is none } by {
    ordering.loses_nothing(parts, c, tables)
  }

  versions.plain_text_stays(once, tables)
  ordering.is_idempotent(parts, tables)
}
