// Searches streaming text, and gives a little of the sheet around each match.

part of niqqud

// The margin is under 0, or over `max_margin`.
pub data BadMargin { margin: Int }

// A searcher with a margin, which gives each match with a wide range.
pub type WideSearcher {
  query: Query,
  partial: List<u8> = [],  // The start of a character that the last chunk cut in two.
  wide: WideScan,
}
  claim @wide.is_in_step(@query)

// It's ready for the start of a sheet.
spec fn WideSearcher.is_fresh(self) -> Bool {
  identical(self, WideSearcher { query: @query, wide: WideScan.new(@wide.margin) })
}

// Makes a searcher for the same matches as this one, with a margin in bytes. It has its own copy of
// the words and tables, and begins at the start of a sheet.
export fn WideSearcher.new(searcher: Searcher, margin: Int) -> WideSearcher fails BadMargin {
  claim never panics
  claim terminates
  claim succeeds == (0 <= margin <= 1000)
  claim if succeeds {
    result.is_fresh() and identical(result.query, searcher.query) and result.wide.margin == margin
  }

  wide = WideScan.new(Margin.of(margin) else fail BadMargin { margin })
  WideSearcher { query: searcher.query, wide }
}

// Reads the next chunk of the sheet, as a plain searcher does. A match is held back until the sheet
// has gone past its margin. A refused chunk changes nothing.
export fn WideSearcher.push(edit self, chunk: [u8]) -> List<WideMatch> fails BadUtf8 {
  claim never panics except [advanced]
  claim terminates
  claim if fails { identical(self, old self) }
  claim identical(@query, old @query) and @wide.margin == old @wide.margin

  // The bytes are accepted, refused and read just as a normalizer's are.
  spec all = old @partial + chunk
  spec before = old @wide.scan
  claim succeeds == begins_utf8(all)
  claim if succeeds { is_left_over(@partial) }
  claim if fails BadUtf8 { offset } { stops_being_utf8(all, offset - before.bytes_read) }
  claim if succeeds {
    used = all[..all.size - @partial.size]
    used + @partial == all
      and is_utf8(used)
      and @wide.scan.chars == before.chars + chars_of(used)
      and @wide.scan.bytes_read == before.bytes_read + used.size
  }

  // It gives the next matches, with wide ranges that no more text can change.
  claim if succeeds {
    (old @wide).given(@query) + ranges_of(result) == @wide.given(@query)
  }

  claim if succeeds {
    are_settled(result, @wide.margin, @wide.scan.chars, @query.alphabet)
  }

  // A whole sheet may come as one chunk, which mustn't be copied.
  if @partial.is_empty() { @read(chunk) } else { @read(concat([@partial, chunk])) }
}

// Reads bytes that begin where the last whole character ended.
fn WideSearcher.read(edit self, bytes: [u8]) -> List<WideMatch> fails BadUtf8 {
  text = whole_chars(bytes)
    else fail BadUtf8 { offset: advanced(@wide.scan.bytes_read, valid_size(bytes)) }

  @partial = bytes[text.size..]
  @wide.read(text, @query)
}

// Ends the sheet, and returns the matches that were held back. The next push begins a new sheet. If
// the sheet ends inside a character, this fails and changes nothing.
export fn WideSearcher.finish(edit self) -> List<WideMatch> fails BadUtf8 {
  spec sheet = old @wide.scan.chars
  claim never panics
  claim terminates
  claim succeeds == (old @partial).is_empty()
  claim if fails BadUtf8 { offset } { offset == old @wide.scan.bytes_read }
  claim if fails { identical(self, old self) }
  claim if succeeds {
    (old @wide).given(@query) + ranges_of(result) == found_in(sheet, @query)
  }

  claim if succeeds {
    every each in result { is_widest(each, @wide.margin, sheet, @query.alphabet) }
  }

  claim if succeeds { @is_fresh() }
  claim identical(@query, old @query) and @wide.margin == old @wide.margin

  if not @partial.is_empty() { fail BadUtf8 { offset: @wide.scan.bytes_read } }
  @wide.finish(@query)
}

// Abandons the sheet, as after a failure. The next push begins a new sheet.
export fn WideSearcher.reset(edit self) {
  claim never panics
  claim terminates
  claim @is_fresh() and identical(@query, old @query) and @wide.margin == old @wide.margin

  @partial.clear()
  @wide = WideScan.new(@wide.margin)
}
