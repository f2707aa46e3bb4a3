fn mended(chunks: [List<u8>]) -> List<u8> {
  var mender = Mender.new()
  chunks.flat_map(chunk => mender.push(chunk)) + mender.finish()
}

test "each bad byte becomes one question mark, however the text is cut" {
  bad = each<List<u8>>([0xFF], [0x80], [0xC0, 0x80], [0xED, 0xA0, 0x80], [0xD7], [0xF0, 0x9F, 0x98])
  text = concat([bad, "א", bad, "😀", bad])
  marks = "?".repeat(bad.size)
  expect mended(text.chunks(each(1..16)).map(chunk => copy chunk))
    == "{marks}א{marks}😀{marks}".bytes
}

test "only what could begin a character is held back" {
  var mender = Mender.new()
  expect mender.push(['a', 0xD7]) == "a".bytes
  expect mender.push([0xD7, 0x90, 0xE2, 0x82]) == "?א".bytes
  expect mender.push([]).is_empty()
  expect mender.push([' ', 0xE0, 0x80]) == "?? ??".bytes
}

test "a new text doesn't complete the last one's character" {
  var mender = Mender.new()
  expect mender.push([0xD7]).is_empty() and mender.finish() == "?".bytes
  expect mender.push([0x90]) == "?".bytes and mender.finish().is_empty()
}
