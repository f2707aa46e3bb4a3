import ./findings { Finding, Problem }
import ./offsets { Boundary, Span, map_span }
import ./samples {
  alef, alef_lamed, bet, bet_with_dagesh, dagesh, decompositions, dialytika, dialytika_tonos,
  etnahta, grapheme_joiner, hiriq, lamed, meteg, normalize, patah, qamats, ranges, shin, shin_dot,
  shin_with_dagesh_and_dot, tonos,
}

fn hebrew_normalizer() -> Normalizer { Normalizer.new(ranges, decompositions) }

fn normalized(text: Str, chunk_size: Size = 1000) -> Output {
  var normalizer = hebrew_normalizer()
  normalize(edit normalizer, text, chunk_size)
}

test "spellings that look alike come out the same, however they're cut" {
  text = each("{bet}{dagesh}{qamats}", "{bet}{qamats}{dagesh}", "{bet_with_dagesh}{qamats}")
  expect normalized("{text} 😀", each(1..12)).marked == "{bet}{qamats}{dagesh} 😀"
}

test "combined characters are taken apart" {
  expect normalized("{shin_with_dagesh_and_dot}{patah}").marked == "{shin}{patah}{dagesh}{shin_dot}"
  expect normalized("{alef_lamed}{patah}").marked == "{alef}{lamed}{patah}"
  expect normalized("{bet}{dialytika_tonos}{patah}").marked == "{bet}{patah}{dialytika}{tonos}"
}

test "only the last letter is held back" {
  var normalizer = hebrew_normalizer()
  expect normalizer.push("{alef}{bet}{dagesh}").marked == "{alef}"
  expect normalizer.push("{patah}").marked == ""
  expect normalizer.finish().marked == "{bet}{patah}{dagesh}"
  expect normalizer.finish().marked == ""
}

test "bad UTF-8 is refused with its offset, and changes nothing" {
  bad = each<List<u8>>([0xFF], [0x80], [0xC0, 0x80], [0xED, 0xA0, 0x80], [0xD7, 'x'])
  var normalizer = hebrew_normalizer()
  _ = normalizer.push(['a', 0xD7])
  expect normalizer.push(concat([[0x90, 'b'], bad])) fails BadUtf8 { offset: 4 }
  expect normalizer.push([0x91]).marked == "a"
  expect normalizer.finish().marked == "{bet}"
}

test "a text can't end inside a character" {
  var normalizer = hebrew_normalizer()
  _ = normalizer.push(['a', 0xD7])
  expect normalizer.finish() fails BadUtf8 { offset: 1 }
  expect normalizer.push("x") fails BadUtf8 { offset: 1 }

  normalizer.reset()
  expect normalizer.push([0xFF]) fails BadUtf8 { offset: 0 }
  expect normalizer.finish().marked == ""
}

test "the search versions leave out accents, and then vowels" {
  output = normalized("{shin_with_dagesh_and_dot}{etnahta}{qamats}{meteg}{bet}, x", each(1, 99))
  expect output.marked == "{shin}{qamats}{dagesh}{meteg}{shin_dot}{etnahta}{bet}, x"
  expect output.vowels == "{shin}{qamats}{dagesh}{shin_dot}{bet}, x"
  expect output.bare == "{shin}{bet}, x"
}

test "Jerusalem has the same vowels with or without its joiner" {
  joined = normalized("{lamed}{patah}{grapheme_joiner}{hiriq}")
  expect joined.marked == "{lamed}{patah}{grapheme_joiner}{hiriq}"
  expect joined.vowels == "{lamed}{hiriq}{patah}"
  expect normalized("{lamed}{patah}{hiriq}").vowels == joined.vowels
}

test "a boundary is emitted at both ends of the text, and between its clusters" {
  expect normalized("").boundaries == [Boundary {}]
  expect normalized("{etnahta}{bet_with_dagesh}{meteg} ", each(1, 99)).boundaries == [
    Boundary {},
    Boundary { original: 2, marked: 2, vowels: 0, bare: 0 },
    Boundary { original: 7, marked: 8, vowels: 4, bare: 2 },
    Boundary { original: 8, marked: 9, vowels: 5, bare: 3 },
  ]
}

test "half of a ligature maps to all of it, with its marks" {
  output = normalized("{bet}{alef_lamed}{patah}{bet}")
  expect output.bare == "{bet}{alef}{lamed}{bet}"
  expect map_span(output.boundaries, Span { start: 2, end: 4 }, :bare, :original)
    == Span { start: 2, end: 7 }
}

fn problems(text: Str) -> List<(Problem, Char, Int)> {
  normalized(text).findings.map(each => (each.problem, each.mark, each.offset))
}

test "a doubled mark is reported with its whole letter, and kept" {
  output = normalized("{alef}{bet_with_dagesh}{dagesh}{patah}{alef}", each(1, 99))
  expect output.marked == "{alef}{bet}{patah}{dagesh}{dagesh}{alef}"
  expect output.findings
    == [Finding { problem: :doubled, mark: dagesh, offset: 5, cluster: Span { start: 2, end: 9 } }]
}

test "each repeat of a mark is reported, whatever lies between" {
  expect problems("{bet}{patah}{meteg}{grapheme_joiner}{patah}{patah}")
    == [(:doubled, patah, 8), (:doubled, patah, 10)]
}

test "a mark without a letter is stranded, and kept" {
  text = "{patah}{patah}{bet}\n{etnahta}"
  expect problems(text) == [(:stranded, patah, 0), (:stranded, patah, 2), (:stranded, etnahta, 7)]
  expect normalized(text).marked == text
}

test "sound text has no findings" {
  expect problems("{lamed}{patah}{hiriq}{bet}{patah}").is_empty()
  expect problems("{grapheme_joiner}{bet}{grapheme_joiner}{grapheme_joiner}{patah}").is_empty()
}

test "a new text doesn't go on from the last one's letter" {
  var normalizer = hebrew_normalizer()
  _ = normalizer.push("{alef}{bet}{dagesh}{dagesh}")
  if each(true, false) { _ = normalizer.finish() } else { normalizer.reset() }

  expect normalize(edit normalizer, "{patah}") == normalized("{patah}")
}
