// The law about searching a whole sheet. Nothing calls `search_chunks`, which makes the calls that
// a C program does.

part of niqqud

// However a sheet is cut, it's accepted if it's UTF-8, and the search gives exactly the matches
// that matches.stet describes. So the lemmas in proofs/ hold of them.
pub fn search_chunks(edit searcher: Searcher, chunks: [List<u8>]) -> List<Span> {
  proved require searcher.is_fresh()
  spec query = old searcher.query
  spec sheet = chars_of(joined(chunks))
  claim identical(searcher.query, query)
  claim succeeds == is_utf8(joined(chunks))
  claim if succeeds {
    searcher.is_fresh() and are_the_matches(as_ranges(result), sheet, query)
  }

  var found = List<Span>()
  for at, chunk in chunks {
    invariant searcher.decoder.pushed() == joined(chunks[..at])
    invariant as_ranges(found) == found_so_far(searcher.scan.chars, query)

    proof next_chunk(chunks, at)
    found += searcher.push(chunk)
  }

  found += searcher.finish()
  prove as_ranges(found) == found_in(sheet, query)
  proof matches.lists_the_matches(sheet, query)
  found
}
