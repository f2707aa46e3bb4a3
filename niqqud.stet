// Puts the combining marks of streaming text in a consistent order.

import ./clusters { Output, Progress }
import ./tables { BadTable, CodeRange, Decomposition, Tables }

// The character that starts at this offset in the original is malformed or cut off.
pub data BadUtf8 { offset: Int }

// Normalizes one text after another, each of which is pushed in chunks.
pub type Normalizer {
  tables: Tables,
  partial: List<u8> = [],  // The start of a character that the last chunk cut in two.
  progress: Progress = Progress.new(),
}

// Makes a normalizer with its own copy of the tables, which can be listed in any order.
export fn Normalizer.new(ranges: [CodeRange], decompositions: [Decomposition]) -> Normalizer
    fails BadTable {
  Normalizer { tables: Tables.new(ranges, decompositions) }
}

// Reads the next chunk of the text, which may end anywhere, even inside a character. The last
// letter is held back, since more of its marks may follow. A refused chunk changes nothing.
export fn Normalizer.push(edit self, chunk: [u8]) -> Output fails BadUtf8 {
  bytes = concat([@partial, chunk])
  whole = bytes.trim_partial_char()
  text = whole.utf8() else fail BadUtf8 { offset: @progress.bytes_read + valid_size(whole) }

  @partial = bytes[whole.size..]
  @progress.read(text, @tables)
}

// Ends the text, and returns what was held back. The next push begins a new text. If the text ends
// inside a character, this fails and changes nothing.
export fn Normalizer.finish(edit self) -> Output fails BadUtf8 {
  if not @partial.is_empty() { fail BadUtf8 { offset: @progress.bytes_read } }
  @progress.finish(@tables)
}

// Abandons the text, as after a failure. The next push begins a new text.
export fn Normalizer.reset(edit self) {
  @partial.clear()
  @progress = Progress.new()
}

// Returns how many bytes at the start are valid UTF-8.
fn valid_size(bytes: [u8]) -> Int {
  var at = 0
  while bytes.decode_char(at) is some((_, size)) { at += size }
  at
}
