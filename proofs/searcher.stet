// The law about searching a whole sheet. Nothing calls `search_chunks`, which makes the calls that
// a C program does.

part of niqqud

// However a sheet is cut, it's accepted if it's UTF-8, and the search gives exactly the matches
// that matches.stet describes. So the lemmas in proofs/ hold of them.
pub fn search_chunks(edit searcher: Searcher, chunks: [List<u8>]) -> List<Span> {
  proved require searcher.is_fresh()
  spec query = old searcher.query
  spec sheet = chars_of(joined(chunks))
  claim identical(searcher.query, query)
  claim succeeds == is_utf8(joined(chunks))
  claim if succeeds {
    searcher.is_fresh() and are_the_matches(as_ranges(result), sheet, query)
  }

  var found = List<Span>()
  spec var used = List<u8>()
  for at, chunk in chunks {
    invariant searcher.partial.is_empty() or not is_utf8(searcher.partial)
    invariant is_utf8(used) and used + searcher.partial == joined(chunks[..at])
    invariant searcher.scan.chars == chars_of(used)
    invariant as_ranges(found) == found_so_far(searcher.scan.chars, query)

    spec all = searcher.partial + chunk
    prove chunks == chunks[..at] + [chunk] + chunks[at + 1..]
    proof utf8.middle_begins(used, all, joined(chunks[at + 1..]))
    found += searcher.push(chunk)
    spec more = all[..all.size - searcher.partial.size]
    spec used = used + more
  }

  proof utf8.rest_is_valid(used, searcher.partial)
  found += searcher.finish()
  prove used == joined(chunks)
  prove as_ranges(found) == found_in(sheet, query)
  proof matches.lists_the_matches(sheet, query)
  found
}
