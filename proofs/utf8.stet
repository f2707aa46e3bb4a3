// Facts about UTF-8.

part of utf8

pub proof fn lists_its_chars(text: Str) { claim text.char_list() == chars_of(text.bytes) }

pub proof fn rest_is_valid(a: [u8], b: [u8]) {
  require is_utf8(a)
  claim is_utf8(a + b) == is_utf8(b)
  decreases a.size

  if is_utf8(a + b) and not a.is_empty() {
    width = utf8_width(a[0])
    rest_is_valid(a[width..], b)
  }
}

// If a text's characters are `first` and then `second`, its bytes part at the size of `first`.
pub proof fn cuts_after(bytes: [u8], first: [Char], second: [Char]) {
  require is_utf8(bytes), chars_of(bytes) == first + second

  spec at = size_of(first)
  claim 0 <= at <= bytes.size
    and is_utf8(bytes[..at])
    and is_utf8(bytes[at..])
    and chars_of(bytes[..at]) == first
    and chars_of(bytes[at..]) == second

  decreases first.size

  if not first.is_empty() {
    width = utf8_width(bytes[0])
    prove first[0].utf8_size() == width
    cuts_after(bytes[width..], first[1..], second)
  }
}

// Whether a text is valid, and where it's damaged, doesn't depend on its first whole characters.
pub proof fn goes_on_after(before: [u8], bytes: [u8]) {
  require is_utf8(before)
  claim is_utf8(before + bytes) == is_utf8(bytes)
  claim begins_utf8(before + bytes) == begins_utf8(bytes)
  claim every at: Int {
    if stops_being_utf8(bytes, at) { stops_being_utf8(before + bytes, before.size + at) }
  }

  prove every rest: Rest {
    is_utf8(before + bytes + rest.bytes) == is_utf8(bytes + rest.bytes)
  } by {
    rest_is_valid(before, bytes + rest.bytes)
  }

  prove every end in before.size..before.size + bytes.size + 1 {
    is_utf8((before + bytes)[..end]) == is_utf8(bytes[..end - before.size])
  } by {
    rest_is_valid(before, bytes[..end - before.size])
  }
}

pub proof fn could_go_on(bytes: [u8], rest: Rest) {
  claim if is_utf8(bytes + rest.bytes) { begins_utf8(bytes) }
}

// Some bytes that would complete a character that's cut off.
pub spec fn ending(cut: [u8]) -> [u8] {
  lead = cut.first() else return []
  next: u8 = if cut.size == 1 and (lead == 0xE0 or lead == 0xF0) { 0xA0 } else { 0x80 }
  missing = utf8_width(lead) - cut.size
  if missing == 1 { [next] } else if missing == 2 { [next, 0x80] } else { [next, 0x80, 0x80] }
}

// Neighboring pieces of a text can be mended apart, if no character is cut at the end of either.
pub proof fn mended_join(
  first_mended: [u8],
  first: [u8],
  second_mended: [u8],
  second: [u8],
  rest: [u8],
) {
  require is_mended(first_mended, first), is_mended(second_mended, second)
  require not cuts_a_character(first + second + rest, first.size)
  require not cuts_a_character(second + rest, second.size)
  claim is_mended(first_mended + second_mended, first + second)
  claim not cuts_a_character(first + second + rest, first.size + second.size)
}

pub proof fn valid_text_stays(mended: [u8], bytes: [u8]) {
  require is_mended(mended, bytes)
  claim if is_utf8(bytes) { mended == bytes }

  prove if is_utf8(bytes) {
    every at in 0..bytes.size { is_in_a_character(bytes, at) }
  }
}
