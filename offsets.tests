// A stranded accent, a letter with a vowel and an accent, a space, and a combined character.
const boundaries: [Boundary; 5] = [
  Boundary {},
  Boundary { original: 2, marked: 2, vowels: 0, bare: 0 },
  Boundary { original: 8, marked: 8, vowels: 4, bare: 2 },
  Boundary { original: 9, marked: 9, vowels: 5, bare: 3 },
  Boundary { original: 12, marked: 13, vowels: 9, bare: 5 },
]

fn mapped(start: Int, end: Int, source: Version, target: Version) -> (Int, Int) {
  span = map_span(boundaries, Span { start, end }, source, target)
  (span.start, span.end)
}

test "a span grows to whole clusters, and no further" {
  expect mapped(0, 2, :bare, :original) == (2, 8)
  expect mapped(2, 4, :vowels, :original) == (2, 8)
  expect mapped(7, 10, :marked, :original) == (2, 12)
  expect mapped(12, 13, :marked, :original) == (9, 12)
  expect mapped(3, 4, :original, :original) == (2, 8)
}

test "the original maps to the versions too" {
  expect mapped(9, 10, :original, :marked) == (9, 13)
  expect mapped(0, 12, :original, :vowels) == (0, 9)
  expect mapped(0, 2, :original, :bare) == (0, 0)
}

test "a span has to have bytes, and lie inside the boundaries" {
  expect mapped(2, each(1, 2), :bare, :original) fails :empty
  expect mapped(each(-1, Int.min_value()), 2, :bare, :original) fails :outside
  expect mapped(0, each(6, Int.max_value()), :bare, :original) fails :outside
  expect map_span([], Span { start: 0, end: 1 }, :bare, :original) fails :outside
}

test "a stretch of the boundaries maps its part of the text" {
  expect map_span(boundaries[2..], Span { start: 3, end: 5 }, :bare, :original)
    == Span { start: 9, end: 12 }
  expect map_span(boundaries[2..], Span { start: 1, end: 5 }, :bare, :original) fails :outside
}

// `push` and `finish` are proved to panic nowhere else.
test "an offset can be advanced as far as an Int goes" {
  step = each(1, 1 << 32, Int.max_value())
  expect advanced(Int.max_value() - step, step) == Int.max_value()
}
