// Searches streaming text for words as a reader types them.

part of niqqud

// Why a search was refused: for its tables, gaps or groups, or else for its words.
pub type BadSearch = bad_table(BadTable) | bad_words(BadUtf8) | nothing_to_search_for

// Searches one sheet after another for the same words. Each sheet is pushed in chunks.
pub type Searcher { query: Query, decoder: Decoder = Decoder.new(), scan: Scan = Scan.new() }
  claim @scan.is_in_step(@query) and @scan.chars == @decoder.chars()

// It's ready for the start of a sheet.
spec fn Searcher.is_fresh(self) -> Bool { identical(self, Searcher { query: @query }) }

// Makes a searcher with its own copy of all that it's given. Any run of `gaps` matches any other,
// and the characters of one of the `groups` count as the same. The words are UTF-8.
export fn Searcher.new(
  ranges: [CodeRange],
  decompositions: [Decomposition],
  gaps: [u32],
  groups: [Group],
  words: [u8],
  scope: Scope,
) -> Searcher fails BadSearch {
  claim never panics
  claim terminates
  claim succeeds
    == (are_valid(ranges, decompositions)
      and are_valid_lists(gaps, groups, Tables.new(ranges, decompositions))
      and is_utf8(words)
      and not wanted_in(
        chars_of(words),
        Alphabet.new(Tables.new(ranges, decompositions), gaps, groups),
      ).is_empty())
  claim if fails BadSearch(reason) {
    (reason is :bad_table(_))
      != (are_valid(ranges, decompositions)
        and are_valid_lists(gaps, groups, Tables.new(ranges, decompositions)))
  }

  claim if fails BadSearch(reason) {
    match reason {
      :bad_table(_) => true
      :bad_words(damage) => stops_being_utf8(words, damage.offset)
      :nothing_to_search_for => is_utf8(words)
    }
  }

  claim if succeeds {
    query = result.query
    result.is_fresh()
      and query.alphabet.tables.is_copy_of(ranges, decompositions)
      and query.alphabet.is_copy_of(gaps, groups)
      and as_units(query.words) == wanted_in(chars_of(words), query.alphabet)
      and query.scope == scope
  }

  alphabet = Alphabet.new(Tables.new(ranges, decompositions), gaps, groups) catch refusal {
    fail :bad_table(refusal)
  }

  text = words.utf8() else fail :bad_words(BadUtf8 { offset: valid_size(words) })
  proof lists_its_chars(text)
  tokens = tokenize_words(text, alphabet)
  if tokens.is_empty() { fail :nothing_to_search_for }
  Searcher { query: Query { alphabet, words: tokens, scope } }
}

// Reads the next chunk of the sheet, which may end anywhere, even inside a character. Returns the
// next matches, as ranges of the whole sheet. A match is held back until its last cluster has
// ended. A refused chunk changes nothing.
export fn Searcher.push(edit self, chunk: [u8]) -> List<Span> fails BadUtf8 {
  claim never panics except [advanced]
  claim terminates
  claim if fails { identical(self, old self) }
  claim identical(@query, old @query)

  // The decoder accepts or refuses the bytes.
  spec all = (old @decoder).pushed() + chunk
  claim succeeds == begins_utf8(all)
  claim if succeeds { @decoder.has_read(chunk, old @decoder) }
  claim if fails BadUtf8 { offset } { stops_being_utf8(all, offset) }

  // It gives the matches that end in the clusters that it ends.
  claim if succeeds {
    found_so_far(old @scan.chars, @query) + as_ranges(result) == found_so_far(@scan.chars, @query)
  }

  @decoder.push(chunk, text => @scan.read(text, @query))
}

// Ends the sheet, and returns the matches that were held back. The next push begins a new sheet. If
// the sheet ends inside a character, this fails and changes nothing.
export fn Searcher.finish(edit self) -> List<Span> fails BadUtf8 {
  claim never panics
  claim terminates
  claim succeeds == is_utf8((old @decoder).pushed())
  claim if fails BadUtf8 { offset } { stops_being_utf8((old @decoder).pushed(), offset) }
  claim if fails { identical(self, old self) }
  claim if succeeds {
    found_so_far(old @scan.chars, @query) + as_ranges(result) == found_in(old @scan.chars, @query)
  }

  claim if succeeds { @is_fresh() }
  claim identical(@query, old @query)

  @decoder.finish()
  @scan.finish(@query)
}

// Abandons the sheet, as after a failure. The next push begins a new sheet.
export fn Searcher.reset(edit self) {
  claim never panics
  claim terminates
  claim @is_fresh() and identical(@query, old @query)

  @decoder = Decoder.new()
  @scan = Scan.new()
}
