// Reads UTF-8 that comes in chunks, for the normalizer and both searchers.

import ./offsets { advanced }
import ./utf8 {
  Rest, begins_utf8, chars_of, could_go_on, ending, is_left_over, rest_is_valid, stops_being_utf8,
}

// The character that starts at this offset in the original is malformed or cut off.
pub data BadUtf8 { offset: Int }

// How far the bytes of one text have got.
pub type Decoder {
  // The whole characters so far, which are only kept in proofs.
  used: ProofOnly<List<u8>> = proof_only([]),
  bytes_used: Int = 0,
  partial: List<u8> = [],  // The start of a character that the last chunk cut in two.
}
  claim is_utf8(@used) and @bytes_used == @used.size and is_left_over(@partial)

pub fn Decoder.new() -> Decoder { Decoder {} }

// All of the chunks that it has accepted.
pub spec fn Decoder.pushed(self) -> [u8] { @used + @partial }

// Their characters, without one that's cut off at the end.
pub spec fn Decoder.chars(self) -> [Char] { chars_of(@used) }

// It has accepted this chunk since it was `earlier`, and has lost no character.
pub spec fn Decoder.has_read(self, chunk: [u8], earlier: Decoder) -> Bool {
  @pushed() == earlier.pushed() + chunk and earlier.chars().is_prefix_of(@chars())
}

// Passes `read` the characters that this chunk completes, and returns its result. It's inline
// because the normalizer's loop is a little slower otherwise.
pub inline fn Decoder.push<T: Owned>(edit self, chunk: [u8], read: fn(Str) -> T) -> T
    fails BadUtf8 {
  // A whole sheet may come as one chunk, which mustn't be copied.
  if @partial.is_empty() { read(@decode(chunk)) } else { read(@decode(concat([@partial, chunk]))) }
}

// Returns the whole characters of some bytes that begin where the last whole character ended.
fn Decoder.decode(edit self, bytes: [u8]) -> Str fails BadUtf8 {
  from bytes

  // Just what could be valid UTF-8 is accepted, and a refusal says where it stops being valid.
  spec all = old @used + bytes
  claim succeeds == begins_utf8(all)
  claim if fails BadUtf8 { offset } { stops_being_utf8(all, offset) }
  claim if fails { identical(self, old self) }
  claim if succeeds {
    @pushed() == all and @chars() == (old self).chars() + result.char_list()
  }

  proof utf8.goes_on_after(@used, bytes)
  text = whole_chars(bytes) else fail BadUtf8 { offset: advanced(@bytes_used, valid_size(bytes)) }

  @used = proof_only(@used + text.bytes)
  @bytes_used = advanced(@bytes_used, text.size)
  @partial.clear()
  @partial.extend(bytes[text.size..])
  text
}

// Ends the text and starts again, unless the text ends inside a character.
pub fn Decoder.finish(edit self) fails BadUtf8 {
  spec all = (old self).pushed()
  claim succeeds == is_utf8(all)
  claim if fails BadUtf8 { offset } { stops_being_utf8(all, offset) }
  claim if fails { identical(self, old self) }
  claim if succeeds {
    (old self).chars() == chars_of(all) and identical(self, Decoder.new())
  }

  proof utf8.goes_on_after(@used, @partial)
  if not @partial.is_empty() { fail BadUtf8 { offset: @bytes_used } }
  self = Decoder.new()
}

// Returns the text without a character that's cut off at its end, or none if it's damaged.
fn whole_chars(bytes: [u8]) -> Str? {
  claim (result is not none) == begins_utf8(bytes)
  claim if result is some(text) {
    text.bytes.is_prefix_of(bytes) and is_left_over(bytes[text.size..])
  }

  whole = bytes.trim_partial_char()
  prove every rest: Rest {
    if is_utf8(bytes + rest.bytes) { is_utf8(whole) }
  } by {
    prove not is_continuation_byte(bytes + rest.bytes, whole.size)
    utf8_part(bytes + rest.bytes, 0, whole.size)
  }

  spec cut = bytes[whole.size..]
  prove is_utf8(cut + ending(cut))
  prove if is_utf8(whole) { is_utf8(bytes + ending(cut)) } by {
    utf8_join(whole, cut + ending(cut))
  }

  proof could_go_on(bytes, Rest { bytes: ending(cut) })
  whole.utf8()
}

// Returns how many bytes at the start are valid UTF-8.
pub fn valid_size(bytes: [u8]) -> Int {
  claim is_utf8(bytes) or stops_being_utf8(bytes, result)

  at = bytes.find_invalid_utf8() else return bytes.size
  prove every end in at + 1..bytes.size + 1 { not is_utf8(bytes[..end]) } by {
    rest_is_valid(bytes[..at], bytes[at..end])
  }

  at
}
