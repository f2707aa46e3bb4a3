// Searches streaming text for words as a reader types them.

part of niqqud

// Why a search was refused: for its tables, gaps or groups, or else for its words.
pub type BadSearch = bad_table(BadTable) | bad_words(BadUtf8) | nothing_to_search_for

// Searches one sheet after another for the same words. Each sheet is pushed in chunks.
pub type Searcher {
  query: Query,
  partial: List<u8> = [],  // The start of a character that the last chunk cut in two.
  scan: Scan = Scan.new(),
}

// Makes a searcher with its own copy of all that it's given. Any run of `gaps` matches any other,
// and the characters of one of the `groups` count as the same. The words are UTF-8.
export fn Searcher.new(
  ranges: [CodeRange],
  decompositions: [Decomposition],
  gaps: [u32],
  groups: [Group],
  words: [u8],
  scope: Scope,
) -> Searcher fails BadSearch {
  alphabet = Alphabet.new(Tables.new(ranges, decompositions), gaps, groups) catch refusal {
    fail :bad_table(refusal)
  }

  text = words.utf8() else fail :bad_words(BadUtf8 { offset: valid_size(words) })
  tokens = tokenize_words(text, alphabet)
  if tokens.is_empty() { fail :nothing_to_search_for }
  Searcher { query: Query { alphabet, words: tokens, scope } }
}

// Reads the next chunk of the sheet, which may end anywhere, even inside a character. Returns the
// next matches, as ranges of the whole sheet. A match is held back until its last cluster has
// ended. A refused chunk changes nothing.
export fn Searcher.push(edit self, chunk: [u8]) -> List<Span> fails BadUtf8 {
  // A whole sheet may come as one chunk, which mustn't be copied.
  if @partial.is_empty() { @read(chunk) } else { @read(concat([@partial, chunk])) }
}

// Reads bytes that begin where the last whole character ended.
fn Searcher.read(edit self, bytes: [u8]) -> List<Span> fails BadUtf8 {
  text = whole_chars(bytes)
    else fail BadUtf8 { offset: advanced(@scan.bytes_read, valid_size(bytes)) }

  @partial = bytes[text.size..]
  @scan.read(text, @query)
}

// Ends the sheet, and returns the matches that were held back. The next push begins a new sheet. If
// the sheet ends inside a character, this fails and changes nothing.
export fn Searcher.finish(edit self) -> List<Span> fails BadUtf8 {
  if not @partial.is_empty() { fail BadUtf8 { offset: @scan.bytes_read } }
  @scan.finish(@query)
}

// Abandons the sheet, as after a failure. The next push begins a new sheet.
export fn Searcher.reset(edit self) {
  @partial.clear()
  @scan = Scan.new()
}
