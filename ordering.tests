import ./samples {
  alef, bet, dagesh, etnahta, grapheme_joiner, hebrew_tables, hiriq, lamed, munah, patah, qamats,
  zaqef,
}

fn ordered(chars: [Char]) -> List<Char> {
  var sorted = copy chars
  order_marks(edit sorted, hebrew_tables())
  sorted
}

test "marks are sorted by class" {
  expect ordered([bet, zaqef, dagesh, qamats]) == [bet, qamats, dagesh, zaqef]
  expect ordered([dagesh, qamats]) == [qamats, dagesh]
  expect ordered([]).is_empty()
}

test "marks of one class keep their order" {
  expect ordered([bet, munah, etnahta, patah]) == [bet, patah, munah, etnahta]
  expect ordered([bet, etnahta, munah, patah]) == [bet, patah, etnahta, munah]
}

test "no mark passes a letter or a joiner" {
  expect ordered([bet, dagesh, patah, alef, hiriq]) == [bet, patah, dagesh, alef, hiriq]
  expect ordered([lamed, patah, grapheme_joiner, hiriq]) == [lamed, patah, grapheme_joiner, hiriq]
}

test "a long run is sorted stably too" {
  var chars = List<Char>(), accents = List<Char>()
  for i in 0..500 {
    accent = if i % 3 == 0 { munah } else { etnahta }
    chars.extend([accent, patah])
    accents.push(accent)
  }

  expect ordered(chars) == List.filled(500, patah) + accents
}
