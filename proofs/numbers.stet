// The law about numbers in a whole search.

part of matches

// The characters from `start` to `end` are a digit with all the marks and joiners that follow it.
spec fn is_a_digit(sheet: [Char], start: Int, end: Int, alphabet: Alphabet) -> Bool {
  tables = alphabet.tables
  0 <= start < end <= sheet.size
    and is_edge(sheet, start, tables)
    and is_edge(sheet, end, tables)
    and tables.decomposed(sheet[start..end]).filter(c => is_base(c, tables)) is [digit]
    and digit is '0'..='9'
}

// A whole match never begins or ends between two digits, whatever gaps and groups they're in.
pub proof fn numbers_stay_whole(
  sheet: [Char],
  before: Int,
  between: Int,
  after: Int,
  range: Range,
  query: Query,
) {
  require query.scope is :whole, is_match(range, sheet, query)
  require is_a_digit(sheet, before, between, query.alphabet)
  require is_a_digit(sheet, between, after, query.alphabet)
  claim range.start != size_of(sheet[..between]) and range.end != size_of(sheet[..between])
}
