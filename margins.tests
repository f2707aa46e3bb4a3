import ./decoder { BadUtf8 }
import ./niqqud { BadMargin, WideSearcher }
import ./samples {
  alef, alef_lamed, bet, dagesh, grapheme_joiner, hebrew_searcher, lamed, patah, search_widely,
}

fn shown(found: [WideMatch]) -> Text {
  found
    .map(each => "{each.range.start}-{each.range.end} {each.wide.start}-{each.wide.end}")
    .join(", ")
}

fn wide_searcher(words: Str, margin: Int) -> WideSearcher {
  WideSearcher.new(hebrew_searcher(words), margin)
}

// It also checks that the ranges are the same when the sheet comes a byte at a time.
fn finds(words: Str, sheet: Str, margin: Int) -> Text {
  var searcher = wide_searcher(words, margin)
  found = search_widely(edit searcher, sheet)
  expect search_widely(edit searcher, sheet, 1) == found
  shown(found)
}

test "a wide range takes the margin on each side, as far as the sheet goes" {
  expect finds("two", "one two three", 0) == "4-7 4-7"
  expect finds("two", "one two three", 2) == "4-7 2-9"
  expect finds("two", "one two three", 5) == "4-7 0-12"
  expect finds("two", "one two three", 1000) == "4-7 0-13"
  expect finds("two", "", 1000) == ""
}

test "a wide range stops short of a cluster that doesn't fit" {
  cluster =
    each("{bet}{patah}{dagesh}", "{bet}{grapheme_joiner}{patah}", "{alef_lamed}{patah}", "😀")
  size = cluster.size
  sheet = "a{cluster}-x-{cluster}a"
  range = "{size + 2}-{size + 3}"
  expect finds("x", sheet, each(1..=size)) == "{range} {size + 1}-{size + 4}"
  expect finds("x", sheet, size + 1) == "{range} 1-{sheet.size - 1}"
}

test "marks at the start of a sheet are one cluster, and so is the last letter with its marks" {
  sheet = "{patah}{dagesh}x{bet}{patah}"
  expect finds("x", sheet, 3) == "4-5 4-5"
  expect finds("x", sheet, 4) == "4-5 0-9"
}

test "matches aren't merged" {
  expect finds("aa", "aaa", 5) == "0-2 0-3, 1-3 0-3"
  expect finds("{lamed}{alef}", "x{alef_lamed}{alef_lamed}{alef_lamed}x", 3)
    == "1-7 0-10, 4-10 1-11"
}

test "a match may be far longer than its margin" {
  expect finds("a b", "{bet}xa{" -".repeat(500)}bx{bet}", 2) == "3-1005 2-1006"
}

test "a match is given as soon as the sheet has gone past its margin" {
  var searcher = wide_searcher("x", 3)
  expect searcher.push("x {bet}").is_empty()  // A mark may follow, and then the bet won't fit.
  if each(true, false) {
    expect shown(searcher.push("{patah}")) == "0-1 0-2"
  } else {
    expect shown(searcher.push(" ")) == "0-1 0-4"
  }

  expect searcher.finish().is_empty()
}

test "a new sheet doesn't go on from the last one" {
  var searcher = wide_searcher("ab", 2)
  expect shown(searcher.push("x ab yz ab a")) == "2-4 0-6"
  if each(true, false) { expect shown(searcher.finish()) == "8-10 6-12" } else { searcher.reset() }

  expect shown(search_widely(edit searcher, "b ab")) == "2-4 0-4"
}

test "a searcher that's given a margin is left as it was" {
  var plain = hebrew_searcher("ab")
  _ = plain.push("x a")
  var searcher = WideSearcher.new(plain, 2)
  expect shown(search_widely(edit searcher, "b ab")) == "2-4 0-4"
  expect plain.push("b ") == [Span { start: 2, end: 4 }]
}

test "bad UTF-8 is refused with its offset, and loses no match that's waiting" {
  var searcher = wide_searcher("x", 3)
  _ = searcher.push(['x', ' ', 0xD7])
  expect searcher.push([0x91, 'b', 'c', 0xFF]) fails BadUtf8 { offset: 6 }
  expect searcher.finish() fails BadUtf8 { offset: 2 }
  expect shown(search_widely(edit searcher, [0x91])) == "0-1 0-4"

  _ = searcher.push([0xD7])
  searcher.reset()
  expect searcher.push([0x91]) fails BadUtf8 { offset: 0 }
}

test "a margin that isn't from 0 to 1000 is refused" {
  margin = each(-1, 1001, Int.min_value(), Int.max_value())
  expect wide_searcher("x", margin) fails BadMargin { margin }
}
