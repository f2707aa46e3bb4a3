// Facts about the places between the clusters of a sheet that grows.

part of wide_ranges

// Nothing lies inside the last cluster, or outside the sheet.
pub proof fn last_edges(sheet: [Char], alphabet: Alphabet) {
  spec start = size_of(ended(sheet, alphabet.tables))
  claim 0 <= start and (start < size_of(sheet) or sheet.is_empty())
  claim is_between_clusters(start, sheet, alphabet)
  claim is_between_clusters(size_of(sheet), sheet, alphabet)
  claim every offset: Int {
    if is_between_clusters(offset, sheet, alphabet) {
      0 <= offset <= start or offset == size_of(sheet)
    }
  }

  before = ended(sheet, alphabet.tables)
  prove sheet[..before.size] == before and sheet[..sheet.size] == sheet
  sizes_rise(sheet, before.size, sheet.size)
  prove every at in 0..before.size + 1 { 0 <= size_of(sheet[..at]) <= start } by {
    sizes_rise(sheet, at, before.size)
  }
}

// More text changes no place before the end, nor the start of the sheet.
pub proof fn edges_stay(sheet: [Char], more: [Char], alphabet: Alphabet) {
  claim every offset: Int {
    if offset < size_of(sheet) or offset == 0 {
      is_between_clusters(offset, sheet + more, alphabet)
        == is_between_clusters(offset, sheet, alphabet)
    }
  }

  longer = sheet + more
  prove every at in 0..sheet.size + 1 { longer[..at] == sheet[..at] }
  prove every at in sheet.size..longer.size + 1 { size_of(longer[..at]) >= size_of(sheet) } by {
    sizes_rise(longer, sheet.size, at)
  }

  prove sheet[..sheet.size] == sheet
  prove size_of(sheet[..0]) == 0 and size_of(longer[..0]) == 0
  prove every at in 0..sheet.size {
    is_edge(longer, at, alphabet.tables) == is_edge(sheet, at, alphabet.tables)
  }
}

proof fn sizes_rise(sheet: [Char], a: Int, b: Int) {
  require 0 <= a <= b <= sheet.size
  claim 0 <= size_of(sheet[..a]) <= size_of(sheet[..b]) - (b - a)

  prove sheet[..b] == sheet[..a] + sheet[a..b]
}

// More text changes no wide range whose margin the sheet has gone past.
pub proof fn stay_widest(
  found: [WideMatch],
  margin: Int,
  sheet: [Char],
  more: [Char],
  alphabet: Alphabet,
) {
  require are_settled(found, margin, sheet, alphabet)
  claim are_settled(found, margin, sheet + more, alphabet)

  edges_stay(sheet, more, alphabet)
}

// Their wide ranges are right, and the sheet has gone past their margins.
pub spec fn are_settled(
  found: [WideMatch],
  margin: Int,
  sheet: [Char],
  alphabet: Alphabet,
) -> Bool {
  every each in found {
    is_widest(each, margin, sheet, alphabet)
      and each.range.start <= each.range.end
      and each.range.end + margin < size_of(sheet)
  }
}

// The bytes from one place between clusters to a later one are inside the sheet, and valid UTF-8.
pub proof fn is_text_between(bytes: [u8], start: Int, end: Int, alphabet: Alphabet) {
  require is_utf8(bytes), start <= end
  require is_between_clusters(start, chars_of(bytes), alphabet)
  require is_between_clusters(end, chars_of(bytes), alphabet)
  claim 0 <= start and end <= bytes.size and is_utf8(bytes[start..end])

  sheet = chars_of(bytes)
  prove every at in 0..sheet.size + 1 {
    0 <= size_of(sheet[..at]) <= bytes.size and is_utf8(bytes[..size_of(sheet[..at])])
  } by {
    utf8.cuts_after(bytes, sheet[..at], sheet[at..])
  }

  prove bytes[..end] == bytes[..start] + bytes[start..end]
  utf8.rest_is_valid(bytes[..start], bytes[start..end])
}
