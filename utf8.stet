// Says what valid, cut off, damaged and mended UTF-8 are. Only claims use this.

part proofs/utf8

import ./tables { char_of }

// The characters that some valid UTF-8 encodes.
pub spec fn chars_of(bytes: [u8]) -> [Char] { utf8_chars(bytes).map(code => char_of(code)) }

// How many bytes they take.
pub spec fn size_of(chars: [Char]) -> Int { chars.sum(c => c.utf8_size()) }

// What may follow some bytes. Unlike a List, it has no limit on its size.
pub spec data Rest { bytes: List<u8> }

// These bytes are valid UTF-8, or would be if more followed.
pub spec fn begins_utf8(bytes: [u8]) -> Bool {
  any rest: Rest { is_utf8(bytes + rest.bytes) }
}

// It's nothing, or less than one character.
pub spec fn is_left_over(bytes: [u8]) -> Bool {
  bytes.is_empty() or bytes.size < utf8_width(bytes[0]) and not is_utf8(bytes)
}

// The bytes before `at` are valid UTF-8, and no longer stretch is.
pub spec fn stops_being_utf8(bytes: [u8], at: Int) -> Bool {
  0 <= at < bytes.size
    and is_utf8(bytes[..at])
    and every end in at + 1..bytes.size + 1 { not is_utf8(bytes[..end]) }
}

// This byte is part of a valid character.
pub spec fn is_in_a_character(bytes: [u8], at: Int) -> Bool {
  0 <= at < bytes.size and (utf8_whole(bytes, at) or cuts_a_character(bytes, at))
}

// A valid character has bytes on both sides of this offset.
pub spec fn cuts_a_character(bytes: [u8], at: Int) -> Bool {
  any start in max(at - 3, 0)..min(at, bytes.size) {
    utf8_whole(bytes, start) and at < start + utf8_width(bytes[start])
  }
}

// Each byte of a valid character is where it was, and any other has become a `?`.
pub spec fn is_mended(mended: [u8], bytes: [u8]) -> Bool {
  mended.size == bytes.size and every at, byte in bytes {
    mended[at] == if is_in_a_character(bytes, at) { byte } else { '?' }
  }
}
