import ./alphabet { Group }
import ./decoder { BadUtf8 }
import ./niqqud { Searcher }
import ./samples {
  alef, alef_lamed, bet, bet_with_dagesh, dagesh, decompositions, etnahta, grapheme_joiner,
  hebrew_searcher, lamed, munah, patah, qamats, ranges, search_all,
}
import ./tables { BadTable }

fn shown(spans: [Span]) -> Text { spans.map(span => "{span.start}-{span.end}").join(" ") }

// It also checks that the ranges are the same when the sheet comes a byte at a time.
fn finds(words: Str, sheet: Str, scope: Scope = :anywhere) -> Text {
  var searcher = hebrew_searcher(words, scope)
  found = search_all(edit searcher, sheet)
  expect search_all(edit searcher, sheet, 1) == found
  shown(found)
}

test "a letter has to have the marks of the words, and may have more" {
  sheet = "{bet}{patah}{dagesh}{etnahta} {bet}{patah} {bet_with_dagesh}"
  expect finds("{bet}", sheet) == "0-8 9-13 14-17"
  expect finds("{bet}{dagesh}{dagesh}", sheet) == "0-8 14-17"
  expect finds("{bet}{munah}{dagesh}", sheet) == "0-8"
  expect finds("{bet}{qamats}", sheet) == ""
}

test "a run of gaps matches a whole run, and nothing else" {
  expect finds(" x- \nz-", "y {patah}\nz xz x.z") == "0-6"
  expect finds("xz", "x z") == ""
}

test "a whole match has no letter beside it, not even half of a ligature" {
  expect finds("{alef}", "{bet}{patah}{alef} {alef}{grapheme_joiner}{bet} x{alef}x", :whole)
    == "15-17"
  expect finds("{alef}", "{alef_lamed}", :whole) == ""
    and finds("{lamed}", "{alef_lamed}", :whole) == ""
  expect finds("{alef}{lamed}", "{alef_lamed}", :whole) == "0-3"
  expect finds("x", "{alef}x x", :whole) == "4-5"
}

test "a whole match doesn't split a number, even at a mark or a joiner" {
  between = each("", "{patah}", "{grapheme_joiner}")
  expect finds(each("1", "0"), "1{between}0", :whole) == ""
  expect finds("1", "/1: 1{between}", :whole) == "1-2 4-{5 + between.size}"
  expect finds("{alef}", "1{alef}2", :whole) == "1-3"
}

test "a digit is still one in a group or among the gaps, and the others there aren't" {
  var searcher = Searcher.new(ranges, [], [' ', '0'], [Group { codes: ['o', '2'] }], "1", :whole)
  expect shown(search_all(edit searcher, "10 01 12 21 0 1 0 o1o")) == "14-15 19-20"
}

test "matches may overlap, and cover whole clusters" {
  expect finds("xx", "xyx") == "0-2 1-3"
  expect finds("{lamed}{alef}", "{alef_lamed}{alef_lamed}{patah}") == "0-8"
  expect finds("x", "{patah}x{patah}{grapheme_joiner}") == "2-7"
}

test "a match is given as soon as its last cluster has ended" {
  var searcher = hebrew_searcher("{bet}", :whole)
  expect searcher.push("{bet}").is_empty() and searcher.push("{patah}").is_empty()
  expect shown(searcher.push(" ")) == "0-4"
  expect searcher.push("{bet}").is_empty()
  expect shown(searcher.finish()) == "5-7"
}

test "a new sheet doesn't go on from the last one" {
  var searcher = hebrew_searcher("{alef}{bet}", each(Scope.all))
  _ = searcher.push("{alef}{bet} {alef}")
  if each(true, false) { _ = searcher.finish() } else { searcher.reset() }

  expect shown(search_all(edit searcher, "{bet} {alef}{bet}")) == "3-7"
}

test "bad UTF-8 in a sheet is refused with its offset, and changes nothing" {
  bad = each<List<u8>>([0xFF], [0x80], [0xC0, 0x80], [0xED, 0xA0, 0x80], [0xD7, 'x'])
  var searcher = hebrew_searcher("x{bet}")
  _ = searcher.push(['x', 0xD7])
  expect searcher.push(concat([[0x91, 'b'], bad])) fails BadUtf8 { offset: 4 }
  expect searcher.push("x") fails BadUtf8 { offset: 1 }
  expect searcher.finish() fails BadUtf8 { offset: 1 }
  expect shown(search_all(edit searcher, [0x91])) == "0-3"

  _ = searcher.push([0xD7])
  searcher.reset()
  expect searcher.push([0x91]) fails BadUtf8 { offset: 0 }
}

test "bad words and bad lists are refused" {
  expect hebrew_searcher(each("", "-{patah}{grapheme_joiner} ")) fails :nothing_to_search_for
  expect hebrew_searcher(['x', each<u8>(0xFF, 0xD7)]) fails :bad_words(BadUtf8 { offset: 1 })
  expect Searcher.new(ranges, decompositions, [0x5D0], [], "x", :whole) fails :bad_table(BadTable {
    fault: :letter_or_mark_as_gap,
    code: 0x5D0,
  })
}
