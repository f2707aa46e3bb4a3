// The law about searching a whole sheet with a margin. Nothing calls `search_chunks_widely`, which
// makes the calls that a C program does.

part of niqqud

// Whatever the margin, and however a sheet is cut, the search gives the same matches as
// `search_chunks`, and each has the wide range that wide_ranges.stet describes.
pub fn search_chunks_widely(edit searcher: WideSearcher, chunks: [List<u8>]) -> List<WideMatch> {
  proved require searcher.is_fresh()
  spec query = old searcher.query
  spec margin = old searcher.wide.margin
  spec bytes = joined(chunks)
  spec sheet = chars_of(bytes)
  claim identical(searcher.query, query) and searcher.wide.margin == margin
  claim succeeds == is_utf8(bytes)
  claim if succeeds {
    searcher.is_fresh() and are_the_matches(ranges_of(result), sheet, query)
  }

  claim if succeeds {
    every each in result { is_widest(each, margin, sheet, query.alphabet) }
  }

  // A caller can copy each wide range out of the sheet as text, and it has the match and fits a
  // row.
  claim if succeeds {
    every each in result {
      0 <= each.wide.start <= each.range.start
        and each.range.end <= each.wide.end <= bytes.size
        and each.range.start - each.wide.start <= margin
        and each.wide.end - each.range.end <= margin
        and each.wide.start < each.wide.end
        and is_utf8(bytes[each.wide.start..each.wide.end])
    }
  }

  var found = List<WideMatch>()
  for at, chunk in chunks {
    invariant searcher.decoder.pushed() == joined(chunks[..at])
    invariant ranges_of(found) == searcher.wide.given(query)
    invariant are_settled(found, margin, searcher.wide.scan.chars, query.alphabet)

    proof next_chunk(chunks, at)
    spec before = searcher.wide.scan.chars
    next = searcher.push(chunk)
    spec more = searcher.wide.scan.chars[before.size..]
    proof wide_ranges.stay_widest(found, margin, before, more, query.alphabet)
    found += next
  }

  found += searcher.finish()
  prove ranges_of(found) == found_in(sheet, query)
  proof matches.lists_the_matches(sheet, query)
  prove every at, each in found {
    0 <= each.wide.start < each.wide.end <= bytes.size
      and is_utf8(bytes[each.wide.start..each.wide.end])
  } by {
    matches.highlights_whole_clusters(sheet, ranges_of(found)[at], query)
    wide_ranges.is_text_between(bytes, each.wide.start, each.wide.end, query.alphabet)
  }

  found
}
