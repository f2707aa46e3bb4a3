// Lets a caller go on after bad UTF-8, by mending each chunk before it's pushed.

part of niqqud

// Turns each byte that isn't part of a valid character into one `?`, so that every offset is kept.
// It mends one text after another, each of which is pushed in chunks.
pub type Mender {
  partial: List<u8> = [],  // The start of a character that the last chunk may have cut in two.
}

export fn Mender.new() -> Mender {
  claim never panics
  claim terminates
  claim result.partial.is_empty()

  Mender {}
}

// Reads the next chunk of the text, which may end anywhere. Returns the next piece of the mended
// text, which is valid UTF-8. Up to three bytes are held back, if they could begin a character.
export fn Mender.push(edit self, chunk: [u8]) -> List<u8> {
  spec all = old @partial + chunk
  claim never panics
  claim terminates
  claim @partial.size <= 3 and result.size + @partial.size == all.size
  claim is_utf8(result) and is_mended(result, all[..result.size]) and @partial == all[result.size..]

  // No later chunk could make a valid character of bytes that it has already mended.
  claim every rest: Rest { not cuts_a_character(all + rest.bytes, result.size) }

  bytes = concat([@partial, chunk])
  settled = bytes.trim_partial_char()
  @partial = bytes[settled.size..]
  mend(settled)
}

// Ends the text, and returns a `?` for each byte that was held back. The next push begins a new
// text.
export fn Mender.finish(edit self) -> List<u8> {
  claim never panics
  claim terminates
  claim is_utf8(result) and is_mended(result, old @partial) and @partial.is_empty()

  mend(replace(edit @partial, []))
}

// Returns the bytes with a `?` for each one that isn't part of a valid character.
fn mend(bytes: [u8]) -> List<u8> {
  claim is_mended(result, bytes) and is_utf8(result)

  var mended = copy bytes, at = 0
  while at < bytes.size {
    invariant 0 <= at <= bytes.size and mended.size == bytes.size and mended[at..] == bytes[at..]
    invariant not cuts_a_character(bytes, at) and is_utf8(mended[..at])
    invariant every i in 0..at {
      mended[i] == if is_in_a_character(bytes, i) { bytes[i] } else { '?' }
    }

    decreases bytes.size - at

    if bytes.decode_char(at) is some((_, size)) {
      at += size
    } else {
      mended[at] = '?'
      at += 1
    }
  }

  mended
}
