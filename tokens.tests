import ./alphabet { Group }
import ./samples {
  alef, alef_lamed, bet, bet_with_dagesh, dagesh, etnahta, grapheme_joiner, hebrew_tables, lamed,
  patah, qamats,
}

fn tokens_in(words: Str) -> List<Token> {
  groups = [Group { codes: ['x', 'y'] }, Group { codes: [u32(patah), u32(qamats)] }]
  tokenize_words(words, Alphabet.new(hebrew_tables(), [' ', '-'], groups))
}

fn letter(c: Char, marks: Str = "") -> Token {
  Token { base: :letter(c), marks: marks.char_list() }
}

test "a letter has each of its marks once, however they're spelled" {
  expect tokens_in("{bet_with_dagesh}{qamats}{grapheme_joiner}{dagesh}{patah}{etnahta}")
    == [letter(bet, "{dagesh}{patah}{etnahta}")]
}

test "a ligature is two tokens, and its marks go on the last" {
  expect tokens_in("{alef_lamed}{patah}") == [letter(alef), letter(lamed, "{patah}")]
}

test "stranded marks are ignored" {
  expect tokens_in("{patah}y{dagesh}") == [Token { base: :other('x') }]
}

test "a run of gaps is one token, and none at either end of the words" {
  run = " {patah}-{grapheme_joiner} "
  expect tokens_in("{run}{alef}{run}{bet}{run}")
    == [letter(alef), Token { base: :gap }, letter(bet)]
  expect tokens_in(run).is_empty()
}

test "a letter may have more marks than are wanted, but not fewer" {
  expect letter(bet, "{patah}{etnahta}{dagesh}").satisfies(letter(bet, "{dagesh}{patah}"))
  expect not letter(bet, "{patah}").satisfies(letter(bet, "{dagesh}{patah}"))
  expect not letter(alef, "{patah}").satisfies(letter(bet))
}
