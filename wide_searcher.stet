// Searches streaming text, and gives a little of the sheet around each match.

part of niqqud

// The margin is under 0, or over `max_margin`.
pub data BadMargin { margin: Int }

// A searcher with a margin, which gives each match with a wide range.
pub type WideSearcher {
  query: Query,
  margin: Margin,
  partial: List<u8> = [],  // The start of a character that the last chunk cut in two.
  wide: WideScan = WideScan.new(),
}

// Makes a searcher for the same matches as this one, with a margin in bytes. It has its own copy of
// the words and tables, and begins at the start of a sheet.
export fn WideSearcher.new(searcher: Searcher, margin: Int) -> WideSearcher fails BadMargin {
  WideSearcher { query: searcher.query, margin: Margin.of(margin) else fail BadMargin { margin } }
}

// Reads the next chunk of the sheet, as a plain searcher does. A match is held back until the sheet
// has gone past its margin. A refused chunk changes nothing.
export fn WideSearcher.push(edit self, chunk: [u8]) -> List<WideMatch> fails BadUtf8 {
  // A whole sheet may come as one chunk, which mustn't be copied.
  if @partial.is_empty() { @read(chunk) } else { @read(concat([@partial, chunk])) }
}

// Reads bytes that begin where the last whole character ended.
fn WideSearcher.read(edit self, bytes: [u8]) -> List<WideMatch> fails BadUtf8 {
  text = whole_chars(bytes)
    else fail BadUtf8 { offset: advanced(@wide.scan.bytes_read, valid_size(bytes)) }

  @partial = bytes[text.size..]
  @wide.read(text, @margin, @query)
}

// Ends the sheet, and returns the matches that were held back. The next push begins a new sheet. If
// the sheet ends inside a character, this fails and changes nothing.
export fn WideSearcher.finish(edit self) -> List<WideMatch> fails BadUtf8 {
  if not @partial.is_empty() { fail BadUtf8 { offset: @wide.scan.bytes_read } }
  @wide.finish(@query)
}

// Abandons the sheet, as after a failure. The next push begins a new sheet.
export fn WideSearcher.reset(edit self) {
  @partial.clear()
  @wide = WideScan.new()
}
