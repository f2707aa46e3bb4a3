import random

fn letters(first: u32, last: u32) -> CodeRange { CodeRange { first, last, role: :letter } }

test "a range gives its role to both of its ends, and to nothing outside" {
  tables = Tables.new([letters('b', 'd'), CodeRange { first: 'x', last: 'x', role: :vowel(7) }], [])
  expect "abcdexyא".chars.map(c => tables.role(c))
    == [:other, :letter, :letter, :letter, :other, :vowel(7), :other, :other]
  expect tables.class('x') == 7 and tables.class('b') == 0
}

test "one range can cover all of Unicode" {
  expect Tables.new([letters(0, 0x10FFFF)], []).role('\u{10FFFF}') == :letter
}

test "bad ranges are refused" {
  expect Tables.new([letters(9, 8)], []) fails BadTable { fault: :backward_range, code: 9 }
  expect Tables.new([letters(5, 9), letters(1, 5)], []) fails BadTable {
    fault: :listed_twice,
    code: 5,
  }

  expect Tables.new([letters(0, 0x110000)], []) fails BadTable {
    fault: :not_a_character,
    code: 0x110000,
  }
}

// Each rule is a combined character and then its parts.
fn decomposing(rules: [Str]) -> Tables {
  codes = rules.map(rule => rule.chars.map(c => u32(c)))
  Tables.new([], codes.map(rule => Decomposition { code: rule[0], parts: rule[1..] }))
}

test "parts are expanded all the way, whichever is listed first" {
  var rules: List<Str> = ["ABzC", "BCy", "Cwx"]
  if each(false, true) { rules.reverse() }
  tables = decomposing(rules)
  expect tables.expansion('A') is some(parts) and parts == "wxyzwx".char_list()
  expect tables.expansion('w') is none
}

test "bad decompositions are refused" {
  expect decomposing(["Ax", "Ax"]) fails BadTable { fault: :listed_twice, code: 'A' }
  expect decomposing(["A"]) fails BadTable { fault: :no_parts, code: 'A' }
  expect decomposing(["AA"]) fails BadTable { fault: :endless, code: 'A' }
  expect decomposing(["Cx", "AxB", "BAy"]) fails BadTable { fault: :endless, code: 'A' }
  expect Tables.new([], [Decomposition { code: 1, parts: [0xD800] }]) fails BadTable {
    fault: :not_a_character,
    code: 0xD800,
  }
}

test "a cycle is reported at an entry that's in it, and not at one that only uses it" {
  expect decomposing(["XAz", "AAy"]) fails BadTable { fault: :endless, code: 'A' }
}

// There are few codes, so that entries often collide and form cycles. A few aren't characters.
fn random_code(edit rng: random.Rng) -> u32 {
  u32(if rng.below(40) == 0 { [0xD800, 0xDFFF, 0x110000][rng.below(3)] } else { rng.below(6) })
}

// Whether `part` turns up when `code` is taken apart this many times, or fewer.
fn leads_to(code: u32, part: u32, steps: Size, entries: [Decomposition]) -> Bool {
  if steps == 0 { return false }
  entries.any(entry => {
    entry.code == code
      and entry.parts.any(next => next == part or leads_to(next, part, steps - 1, entries))
  })
}

fn is_at_fault(refusal: BadTable, ranges: [CodeRange], entries: [Decomposition]) -> Bool {
  code = refusal.code
  match refusal.fault {
    :not_a_character => {
      Char.of(code) is none
        and (ranges.any(range => range.first == code or range.last == code)
          or entries.any(entry => entry.code == code or entry.parts.has(code)))
    }
    :backward_range => ranges.any(range => range.first == code and range.last < code)
    :listed_twice => {
      ranges.count(range => range.first <= code <= range.last) > 1
        or entries.count(entry => entry.code == code) > 1
    }
    :no_parts => entries.any(entry => entry.code == code and entry.parts.is_empty())
    :endless => leads_to(code, code, entries.size, entries)
    :combined_character | :joiner | :letter_or_mark_as_gap | :mixed_group => false
  }
}

test "a refusal names a code point that has the fault that it names" (seed: u32) {
  var rng = random.new(seed)
  for _ in 0..50 {
    var ranges = List<CodeRange>(), parts = List<List<u32>>()
    for _ in 0..rng.below(3) {
      ranges.push(letters(random_code(edit rng), random_code(edit rng)))
    }

    for _ in 0..rng.below(6) {
      count = if rng.below(20) == 0 { 0 } else { 1 + rng.below(2) }
      parts.push(List.filled_by(count, _ => random_code(edit rng)))
    }

    entries = parts.map(codes => Decomposition { code: random_code(edit rng), parts: codes })
    _ = Tables.new(ranges, entries) catch refusal {
      expect is_at_fault(refusal, ranges, entries)
      continue
    }
  }
}
