fn letters(first: u32, last: u32) -> CodeRange { CodeRange { first, last, role: :letter } }

test "a range gives its role to both of its ends, and to nothing outside" {
  tables = Tables.new([letters('b', 'd'), CodeRange { first: 'x', last: 'x', role: :vowel(7) }], [])
  expect "abcdexyא".chars.map(c => tables.role(c))
    == [:other, :letter, :letter, :letter, :other, :vowel(7), :other, :other]
  expect tables.class('x') == 7 and tables.class('b') == 0
}

test "one range can cover all of Unicode" {
  expect Tables.new([letters(0, 0x10FFFF)], []).role('\u{10FFFF}') == :letter
}

test "bad ranges are refused" {
  expect Tables.new([letters(9, 8)], []) fails BadTable { fault: :backward_range, code: 9 }
  expect Tables.new([letters(5, 9), letters(1, 5)], []) fails BadTable {
    fault: :listed_twice,
    code: 5,
  }

  expect Tables.new([letters(0, 0x110000)], []) fails BadTable {
    fault: :not_a_character,
    code: 0x110000,
  }
}

// Each rule is a combined character and then its parts.
fn decomposing(rules: [Str]) -> Tables {
  codes = rules.map(rule => rule.chars.map(c => u32(c)))
  Tables.new([], codes.map(rule => Decomposition { code: rule[0], parts: rule[1..] }))
}

test "parts are expanded all the way, whichever is listed first" {
  var rules: List<Str> = ["ABzC", "BCy", "Cwx"]
  if each(false, true) { rules.reverse() }
  tables = decomposing(rules)
  expect tables.expansion('A') is some(parts) and parts == "wxyzwx".char_list()
  expect tables.expansion('w') is none
}

test "bad decompositions are refused" {
  expect decomposing(["Ax", "Ax"]) fails BadTable { fault: :listed_twice, code: 'A' }
  expect decomposing(["A"]) fails BadTable { fault: :no_parts, code: 'A' }
  expect decomposing(["AA"]) fails BadTable { fault: :endless, code: 'A' }
  expect decomposing(["Cx", "AxB", "BAy"]) fails BadTable { fault: :endless, code: 'A' }
  expect Tables.new([], [Decomposition { code: 1, parts: [0xD800] }]) fails BadTable {
    fault: :not_a_character,
    code: 0xD800,
  }
}

test "a cycle is reported at an entry that's in it, and not at one that only uses it" {
  expect decomposing(["XAz", "AAy"]) fails BadTable { fault: :endless, code: 'A' }
}
