// The law about mending a whole text. Nothing calls `mend_chunks`, which makes the calls that a C
// program does.

part of niqqud

// However a text is cut, it keeps its size and each valid character, and every other byte becomes
// a `?`. The result is valid UTF-8, so the laws about normalizing and searching apply to it.
pub fn mend_chunks(edit mender: Mender, chunks: [List<u8>]) -> List<u8> {
  proved require mender.partial.is_empty()
  spec text = joined(chunks)
  claim is_mended(result, text) and is_utf8(result) and mender.partial.is_empty()
  claim if is_utf8(text) { result == text }

  var whole = List<u8>()
  spec var used = List<u8>()
  for at, chunk in chunks {
    invariant used + mender.partial == joined(chunks[..at])
    invariant is_mended(whole, used) and is_utf8(whole) and not cuts_a_character(text, used.size)

    spec all = mender.partial + chunk
    spec rest = Rest { bytes: joined(chunks[at + 1..]) }
    prove chunks == chunks[..at] + [chunk] + chunks[at + 1..]
    piece = mender.push(chunk)
    spec more = all[..piece.size]
    proof utf8.mended_join(whole, used, piece, more, mender.partial + rest.bytes)
    whole += piece
    spec used = used + more
  }

  spec left = mender.partial
  last = mender.finish()
  proof utf8.mended_join(whole, used, last, left, [])
  proof utf8.valid_text_stays(whole + last, text)
  whole + last
}
