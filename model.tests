// Compares the library with a slow model that's written from the spec, on generated tables and
// text.

import random
import ./clusters { Output }
import ./findings { Finding }
import ./niqqud { Normalizer }
import ./offsets { Boundary, Span, Version, map_span }
import ./samples { normalize }
import ./tables { CodeRange, Decomposition, Role }

// With few characters and classes, marks often tie and repeat. The last is in no range.
const alphabet: [Char; 9] = ['a', 'b', 'c', 'd', 'א', '\u{5B7}', '\u{5BC}', '\u{800}', '😀']

const roles: [Role; 10] = [
  :other,
  :letter,
  :letter,
  :joiner,
  :vowel(0),
  :vowel(1),
  :vowel(2),
  :accent(0),
  :accent(1),
  :accent(3),
]

type Model { roles: Map<Char, Role>, parts: Map<Char, List<Char>> }

// A character only decomposes into earlier ones, so there's never a cycle.
fn random_model(edit rng: random.Rng) -> Model {
  var model = Model { roles: Map(), parts: Map() }
  for at, c in alphabet {
    if at < alphabet.size - 1 { model.roles[c] = roles[rng.below(roles.size)] }
    if at > 0 and rng.below(4) == 0 {
      model.parts[c] = random_chars(edit rng, 1 + rng.below(3), alphabet[..at])
    }
  }

  model
}

fn random_chars(edit rng: random.Rng, count: Int, choices: [Char]) -> List<Char> {
  var chars = List<Char>()
  for _ in 0..count { chars.push(choices[rng.below(choices.size)]) }
  chars
}

fn text_of(chars: [Char]) -> Text { chars.map(c => "{c}").join("") }

fn Model.normalizer(self) -> Normalizer {
  ranges = @roles.map((c, role) => CodeRange { first: u32(c), last: u32(c), role })
  codes = @parts.map((c, parts) => (u32(c), parts.map(part => u32(part))))
  Normalizer.new(ranges, codes.map(each => Decomposition { code: each.0, parts: each.1 }))
}

fn Model.role(self, c: Char) -> Role { @roles.get(c) else :other }
fn Model.is_base(self, c: Char) -> Bool { @role(c) is :letter | :other }

fn Model.class(self, c: Char) -> u8 {
  if @role(c) is :vowel(n) | :accent(n) { n } else { 0 }
}

fn Model.decomposed(self, chars: [Char]) -> List<Char> {
  chars.flat_map(c => if @parts.get(c) is some(parts) { @decomposed(parts) } else { [c] })
}

// Unicode's definition: swap neighbors that are out of order, until none are.
fn Model.ordered(self, take chars: List<Char>) -> Text {
  for _ in 0..chars.size {
    for i in 1..chars.size {
      if @class(chars[i - 1]) > @class(chars[i]) > 0 { chars.swap(i - 1, i) }
    }
  }

  text_of(chars)
}

fn Model.versions(self, chars: [Char]) -> Output {
  all = @decomposed(chars)
  Output {
    marked: @ordered(all),
    vowels: @ordered(all.filter(c => @is_base(c) or @role(c) is :vowel(_))),
    bare: text_of(all.filter(c => @is_base(c))),
  }
}

fn Model.output(self, chars: [Char]) -> Output {
  var output = @versions(chars)
  for at in 0..=chars.size {
    if at == 0 or at == chars.size or @is_base(@decomposed([chars[at]])[0]) {
      before = @versions(chars[..at])
      output.boundaries.push(Boundary {
        original: text_of(chars[..at]).size,
        marked: before.marked.size,
        vowels: before.vowels.size,
        bare: before.bare.size,
      })
    }
  }

  var seen = List<Char>()
  for at, c in chars {
    offset = text_of(chars[..at]).size
    cluster = covering(output.boundaries, Span { start: offset, end: offset + 1 }, :original)
    for mark in @decomposed([c]) {
      if @role(mark) is :vowel(_) | :accent(_) {
        if seen.find_last_where(each => @is_base(each)) is some(base)
            and @role(seen[base]) is :letter {
          if seen[base..].has(mark) {
            output.findings.push(Finding { problem: :doubled, mark, offset, cluster })
          }
        } else {
          output.findings.push(Finding { problem: :stranded, mark, offset, cluster })
        }
      }

      seen.push(mark)
    }
  }

  output
}

fn offset_in(boundary: Boundary, version: Version) -> Int {
  [boundary.original, boundary.marked, boundary.vowels, boundary.bare][Int(version)]
}

// Returns the stretch of the original from the first cluster that the span touches to the last.
fn covering(boundaries: [Boundary], span: Span, version: Version) -> Span {
  var touched = List<Size>()
  for i in 1..boundaries.size {
    if offset_in(boundaries[i - 1], version) < span.end
        and span.start < offset_in(boundaries[i], version) {
      touched.push(i)
    }
  }

  Span {
    start: boundaries[touched[0] - 1].original,
    end: boundaries[touched[touched.size - 1]].original,
  }
}

test "the library agrees with the model, however the text is cut" (seed: u32) {
  var rng = random.new(seed)
  model = random_model(edit rng)
  var normalizer = model.normalizer()
  for _ in 0..3 {
    chars = random_chars(edit rng, rng.below(14), alphabet)
    output = normalize(edit normalizer, text_of(chars), 1 + rng.below(12))
    expect output == model.output(chars)

    for version in Version.all {
      size = offset_in(output.boundaries[output.boundaries.size - 1], version)
      if size == 0 { continue }
      start = rng.below(size)
      span = Span { start, end: start + 1 + rng.below(size - start) }
      expect map_span(output.boundaries, span, version, :original)
        == covering(output.boundaries, span, version)
    }
  }
}

test "normalizing a version again doesn't change it" (seed: u32) {
  var rng = random.new(seed)
  var normalizer = random_model(edit rng).normalizer()
  once = normalize(edit normalizer, text_of(random_chars(edit rng, 40, alphabet)))
  twice = normalize(edit normalizer, once.marked)
  expect twice.marked == once.marked and twice.vowels == once.vowels and twice.bare == once.bare
  expect normalize(edit normalizer, once.vowels).marked == once.vowels
}

test "any bytes are either accepted, or refused where they stop being UTF-8" (
  bytes: List<u8>,
  seed: u32,
) {
  var rng = random.new(seed)
  var normalizer = random_model(edit rng).normalizer()
  valid = List.filled_by(bytes.size + 1, n => n).filter(n => bytes[..n].utf8() is not none)
  longest = valid[valid.size - 1]

  output = normalize(edit normalizer, bytes, 1 + rng.below(5)) catch e {
    expect e.offset == longest < bytes.size
    return
  }

  expect longest == bytes.size
  expect output.boundaries[output.boundaries.size - 1].original == bytes.size
}
