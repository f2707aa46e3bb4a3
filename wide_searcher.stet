// Searches streaming text, and gives a little of the sheet around each match.

part of niqqud

// The margin is under 0, or over `max_margin`.
pub data BadMargin { margin: Int }

// A searcher with a margin, which gives each match with a wide range.
pub type WideSearcher { query: Query, decoder: Decoder = Decoder.new(), wide: WideScan }
  claim @wide.is_in_step(@query) and @wide.scan.chars == @decoder.chars()

// It's ready for the start of a sheet.
spec fn WideSearcher.is_fresh(self) -> Bool {
  identical(self, WideSearcher { query: @query, wide: WideScan.new(@wide.margin) })
}

// Makes a searcher for the same matches as this one, with a margin in bytes. It has its own copy of
// the words and tables, and begins at the start of a sheet.
export fn WideSearcher.new(searcher: Searcher, margin: Int) -> WideSearcher fails BadMargin {
  claim never panics
  claim terminates
  claim succeeds == (0 <= margin <= 1000)
  claim if succeeds {
    result.is_fresh() and identical(result.query, searcher.query) and result.wide.margin == margin
  }

  wide = WideScan.new(Margin.of(margin) else fail BadMargin { margin })
  WideSearcher { query: searcher.query, wide }
}

// Reads the next chunk of the sheet, as a plain searcher does. A match is held back until the sheet
// has gone past its margin. A refused chunk changes nothing.
export fn WideSearcher.push(edit self, chunk: [u8]) -> List<WideMatch> fails BadUtf8 {
  claim never panics except [advanced]
  claim terminates
  claim if fails { identical(self, old self) }
  claim identical(@query, old @query) and @wide.margin == old @wide.margin

  // The decoder accepts or refuses the bytes.
  spec all = (old @decoder).pushed() + chunk
  claim succeeds == begins_utf8(all)
  claim if succeeds { @decoder.has_read(chunk, old @decoder) }
  claim if fails BadUtf8 { offset } { stops_being_utf8(all, offset) }

  // It gives the next matches, with wide ranges that no more text can change.
  claim if succeeds {
    (old @wide).given(@query) + ranges_of(result) == @wide.given(@query)
  }

  claim if succeeds {
    are_settled(result, @wide.margin, @wide.scan.chars, @query.alphabet)
  }

  @decoder.push(chunk, text => @wide.read(text, @query))
}

// Ends the sheet, and returns the matches that were held back. The next push begins a new sheet. If
// the sheet ends inside a character, this fails and changes nothing.
export fn WideSearcher.finish(edit self) -> List<WideMatch> fails BadUtf8 {
  spec sheet = old @wide.scan.chars
  claim never panics
  claim terminates
  claim succeeds == is_utf8((old @decoder).pushed())
  claim if fails BadUtf8 { offset } { stops_being_utf8((old @decoder).pushed(), offset) }
  claim if fails { identical(self, old self) }
  claim if succeeds {
    (old @wide).given(@query) + ranges_of(result) == found_in(sheet, @query)
  }

  claim if succeeds {
    every each in result { is_widest(each, @wide.margin, sheet, @query.alphabet) }
  }

  claim if succeeds { @is_fresh() }
  claim identical(@query, old @query) and @wide.margin == old @wide.margin

  @decoder.finish()
  @wide.finish(@query)
}

// Abandons the sheet, as after a failure. The next push begins a new sheet.
export fn WideSearcher.reset(edit self) {
  claim never panics
  claim terminates
  claim @is_fresh() and identical(@query, old @query) and @wide.margin == old @wide.margin

  @decoder = Decoder.new()
  @wide = WideScan.new(@wide.margin)
}
