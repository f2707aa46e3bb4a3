// Facts about the places between the clusters of a sheet that grows.

part of wide_ranges

// Nothing lies inside the last cluster, or outside the sheet.
pub proof fn last_edges(sheet: [Char], alphabet: Alphabet) {
  spec start = size_of(ended(sheet, alphabet.tables))
  claim 0 <= start and (start < size_of(sheet) or sheet.is_empty())
  claim is_between_clusters(start, sheet, alphabet)
  claim is_between_clusters(size_of(sheet), sheet, alphabet)
  claim every offset: Int {
    if is_between_clusters(offset, sheet, alphabet) {
      0 <= offset <= start or offset == size_of(sheet)
    }
  }

  before = ended(sheet, alphabet.tables)
  prove sheet[..before.size] == before and sheet[..sheet.size] == sheet
}

// More text changes no place before the end, nor the start of the sheet.
pub proof fn edges_stay(sheet: [Char], more: [Char], alphabet: Alphabet) {
  claim every offset: Int {
    if offset < size_of(sheet) or offset == 0 {
      is_between_clusters(offset, sheet + more, alphabet)
        == is_between_clusters(offset, sheet, alphabet)
    }
  }
}

// More text changes no wide range whose margin the sheet has gone past.
pub proof fn stay_widest(
  found: [WideMatch],
  margin: Int,
  sheet: [Char],
  more: [Char],
  alphabet: Alphabet,
) {
  require are_settled(found, margin, sheet, alphabet)
  claim are_settled(found, margin, sheet + more, alphabet)

  edges_stay(sheet, more, alphabet)
}

// The bytes from one place between clusters to a later one are inside the sheet, and valid UTF-8.
pub proof fn is_text_between(bytes: [u8], start: Int, end: Int, alphabet: Alphabet) {
  require is_utf8(bytes), start <= end
  require is_between_clusters(start, chars_of(bytes), alphabet)
  require is_between_clusters(end, chars_of(bytes), alphabet)
  claim 0 <= start and end <= bytes.size and is_utf8(bytes[start..end])

  sheet = chars_of(bytes)
  prove every at in 0..sheet.size + 1 {
    0 <= size_of(sheet[..at]) <= bytes.size and is_utf8(bytes[..size_of(sheet[..at])])
  } by {
    utf8.cuts_after(bytes, sheet[..at], sheet[at..])
  }

  utf8.rest_is_valid(bytes[..start], bytes[start..end])
}
