import ./samples {
  alef, bet, bet_with_dagesh, etnahta, grapheme_joiner, hebrew_tables, meteg, patah, qamats,
}

fn alphabet_of(gaps: Str, groups: [Str]) -> Alphabet {
  codes = groups.map(group => group.chars.map(c => u32(c)))
  Alphabet.new(
    hebrew_tables(),
    gaps.chars.map(c => u32(c)),
    codes.map(each => Group { codes: each }),
  )
}

test "only the listed characters are gaps, or count as the same" {
  alphabet = alphabet_of(" -", ["xyz", "", "q", "{patah}{qamats}", "{meteg}{etnahta}"])
  expect " -x.".chars.map(c => alphabet.is_gap(c)) == [true, true, false, false]
  expect "xyzqw-{qamats}{etnahta}".chars.map(c => alphabet.leader(c))
    == "xxxqw-{patah}{meteg}".char_list()
}

test "either list may be empty" {
  expect not alphabet_of("", ["xy"]).is_gap(' ')
  expect alphabet_of(" ", []).leader('y') == 'y'
}

test "a code that isn't a character is refused" {
  code = each<u32>(0xD800, 0x110000)
  refusal = BadTable { fault: :not_a_character, code }
  expect Alphabet.new(hebrew_tables(), [code], []) fails refusal
  expect Alphabet.new(hebrew_tables(), [], [Group { codes: [code] }]) fails refusal
}

test "a code can't appear twice, in one list or in both" {
  expect alphabet_of("x x", []) fails BadTable { fault: :listed_twice, code: 'x' }
  expect alphabet_of("", ["xyx"]) fails BadTable { fault: :listed_twice, code: 'x' }
  expect alphabet_of("", ["xy", "zx"]) fails BadTable { fault: :listed_twice, code: 'x' }
  expect alphabet_of("x", ["yx"]) fails BadTable { fault: :listed_twice, code: 'x' }
}

test "neither list can have a combined character or a joiner" {
  combined = BadTable { fault: :combined_character, code: u32(bet_with_dagesh) }
  expect alphabet_of("{bet_with_dagesh}", []) fails combined
  expect alphabet_of("", ["{bet}{bet_with_dagesh}"]) fails combined

  joiner = BadTable { fault: :joiner, code: u32(grapheme_joiner) }
  expect alphabet_of("{grapheme_joiner}", []) fails joiner
  expect alphabet_of("", ["{grapheme_joiner}"]) fails joiner
}

test "a letter or a mark can't be a gap" {
  c = each(alef, patah, etnahta)
  refusal = BadTable { fault: :letter_or_mark_as_gap, code: u32(c) }
  expect alphabet_of(" {c}", []) fails refusal
}

test "a group can't mix letters, vowels, accents and other characters" {
  first = each(alef, patah, etnahta, 'x')
  second = each(alef, patah, etnahta, 'x')
  if first == second { return }
  refusal = BadTable { fault: :mixed_group, code: u32(second) }
  expect alphabet_of("", ["{first}{second}"]) fails refusal
}
