// Compares the library with a slow model that's written from the spec, on generated tables and
// text.

import random
import ./alphabet { Group }
import ./clusters { Output }
import ./findings { Finding }
import ./margins { WideMatch }
import ./niqqud { Normalizer, Searcher, WideSearcher }
import ./offsets { Boundary, Span, Version, map_span }
import ./samples { normalize, search_all, search_widely }
import ./search { Scope }
import ./tables { CodeRange, Decomposition, Role }

// With few characters and classes, marks often tie and repeat. The last is in no range.
const characters: [Char; 11] = [
  '0', '9', 'a', 'b', 'c', 'd', 'א', '\u{5B7}', '\u{5BC}', '\u{800}', '😀',
]

const roles: [Role; 10] = [
  :other,
  :letter,
  :letter,
  :joiner,
  :vowel(0),
  :vowel(1),
  :vowel(2),
  :accent(0),
  :accent(1),
  :accent(3),
]

type Model { roles: Map<Char, Role>, parts: Map<Char, List<Char>> }

// A character only decomposes into earlier ones, so there's never a cycle.
fn random_model(edit rng: random.Rng) -> Model {
  var model = Model { roles: Map(), parts: Map() }
  for at, c in characters {
    if at < characters.size - 1 { model.roles[c] = roles[rng.below(roles.size)] }
    if at > 0 and rng.below(4) == 0 {
      model.parts[c] = random_chars(edit rng, 1 + rng.below(3), characters[..at])
    }
  }

  model
}

fn random_chars(edit rng: random.Rng, count: Int, choices: [Char]) -> List<Char> {
  var chars = List<Char>()
  for _ in 0..count { chars.push(choices[rng.below(choices.size)]) }
  chars
}

fn text_of(chars: [Char]) -> Text { chars.map(c => "{c}").join("") }

fn codes_of(chars: [Char]) -> List<u32> { chars.map(c => u32(c)) }

// Passes on its tables in the form that the library takes.
fn Model.with_tables<T: Owned, E>(self, make: fn([CodeRange], [Decomposition]) -> T fails E) -> T {
  ranges = @roles.map((c, role) => CodeRange { first: u32(c), last: u32(c), role })
  codes = @parts.map((c, parts) => (u32(c), codes_of(parts)))
  make(ranges, codes.map(each => Decomposition { code: each.0, parts: each.1 }))
}

fn Model.normalizer(self) -> Normalizer { @with_tables(Normalizer.new) }

fn Model.role(self, c: Char) -> Role { @roles.get(c) else :other }
fn Model.is_base(self, c: Char) -> Bool { @role(c) is :letter | :other }

fn Model.class(self, c: Char) -> u8 {
  if @role(c) is :vowel(n) | :accent(n) { n } else { 0 }
}

fn Model.decomposed(self, chars: [Char]) -> List<Char> {
  chars.flat_map(c => if @parts.get(c) is some(parts) { @decomposed(parts) } else { [c] })
}

// Unicode's definition: swap neighbors that are out of order, until none are.
fn Model.ordered(self, take chars: List<Char>) -> Text {
  for _ in 0..chars.size {
    for i in 1..chars.size {
      if @class(chars[i - 1]) > @class(chars[i]) > 0 { chars.swap(i - 1, i) }
    }
  }

  text_of(chars)
}

fn Model.versions(self, chars: [Char]) -> Output {
  all = @decomposed(chars)
  Output {
    marked: @ordered(all),
    vowels: @ordered(all.filter(c => @is_base(c) or @role(c) is :vowel(_))),
    bare: text_of(all.filter(c => @is_base(c))),
  }
}

fn Model.output(self, chars: [Char]) -> Output {
  var output = @versions(chars)
  for at in 0..=chars.size {
    if at == 0 or at == chars.size or @is_base(@decomposed([chars[at]])[0]) {
      before = @versions(chars[..at])
      output.boundaries.push(Boundary {
        original: text_of(chars[..at]).size,
        marked: before.marked.size,
        vowels: before.vowels.size,
        bare: before.bare.size,
      })
    }
  }

  var seen = List<Char>()
  for at, c in chars {
    offset = text_of(chars[..at]).size
    cluster = covering(output.boundaries, Span { start: offset, end: offset + 1 }, :original)
    for mark in @decomposed([c]) {
      if @role(mark) is :vowel(_) | :accent(_) {
        if seen.find_last_where(each => @is_base(each)) is some(base)
            and @role(seen[base]) is :letter {
          if seen[base..].has(mark) {
            output.findings.push(Finding { problem: :doubled, mark, offset, cluster })
          }
        } else {
          output.findings.push(Finding { problem: :stranded, mark, offset, cluster })
        }
      }

      seen.push(mark)
    }
  }

  output
}

fn offset_in(boundary: Boundary, version: Version) -> Int {
  [boundary.original, boundary.marked, boundary.vowels, boundary.bare][Int(version)]
}

// Returns the stretch of the original from the first cluster that the span touches to the last.
fn covering(boundaries: [Boundary], span: Span, version: Version) -> Span {
  var touched = List<Size>()
  for i in 1..boundaries.size {
    if offset_in(boundaries[i - 1], version) < span.end
        and span.start < offset_in(boundaries[i], version) {
      touched.push(i)
    }
  }

  Span {
    start: boundaries[touched[0] - 1].original,
    end: boundaries[touched[touched.size - 1]].original,
  }
}

test "the library agrees with the model, however the text is cut" (seed: u32) {
  var rng = random.new(seed)
  model = random_model(edit rng)
  var normalizer = model.normalizer()
  for _ in 0..3 {
    chars = random_chars(edit rng, rng.below(14), characters)
    output = normalize(edit normalizer, text_of(chars), 1 + rng.below(12))
    expect output == model.output(chars)

    for version in Version.all {
      size = offset_in(output.boundaries[output.boundaries.size - 1], version)
      if size == 0 { continue }
      start = rng.below(size)
      span = Span { start, end: start + 1 + rng.below(size - start) }
      expect map_span(output.boundaries, span, version, :original)
        == covering(output.boundaries, span, version)
    }
  }
}

test "normalizing a version again doesn't change it" (seed: u32) {
  var rng = random.new(seed)
  var normalizer = random_model(edit rng).normalizer()
  once = normalize(edit normalizer, text_of(random_chars(edit rng, 40, characters)))
  twice = normalize(edit normalizer, once.marked)
  expect twice.marked == once.marked and twice.vowels == once.vowels and twice.bare == once.bare
  expect normalize(edit normalizer, once.vowels).marked == once.vowels
}

test "any bytes are either accepted, or refused where they stop being UTF-8" (
  bytes: List<u8>,
  seed: u32,
) {
  var rng = random.new(seed)
  var normalizer = random_model(edit rng).normalizer()
  valid = List.filled_by(bytes.size + 1, n => n).filter(n => bytes[..n].utf8() is not none)
  longest = valid[valid.size - 1]

  output = normalize(edit normalizer, bytes, 1 + rng.below(5)) catch e {
    expect e.offset == longest < bytes.size
    return
  }

  expect longest == bytes.size
  expect output.boundaries[output.boundaries.size - 1].original == bytes.size
}

// The gaps and groups of a search.
type Lists { gaps: List<Char> = [], groups: List<List<Char>> = [] }

fn kind_of(role: Role) -> Role {
  match role {
    :vowel(_) => :vowel(0)
    :accent(_) => :accent(0)
    else => role
  }
}

fn Model.random_lists(self, edit rng: random.Rng) -> Lists {
  var lists = Lists {}
  for c in characters {
    if @parts.has(c) or @role(c) is :joiner { continue }
    if @role(c) is :other and rng.below(2) == 0 {
      lists.gaps.push(c)
    } else if rng.below(2) == 0
        and lists.groups.find_where(group => kind_of(@role(group[0])) == kind_of(@role(c)))
          is some(at) {
      lists.groups[at].push(c)
    } else if rng.below(2) == 0 {
      lists.groups.push([c])
    }
  }

  lists
}

fn Model.searcher(self, lists: Lists, words: [Char], scope: Scope) -> Searcher {
  codes = lists.groups.map(codes_of)
  groups = codes.map(group => Group { codes: group })
  @with_tables((ranges, decompositions) => {
    Searcher.new(ranges, decompositions, codes_of(lists.gaps), groups, text_of(words), scope)
  })
}

fn Lists.are_alike(self, a: Char, b: Char) -> Bool {
  a == b or @groups.any(group => group.has(a) and group.has(b))
}

// A letter or another character of a decomposed text.
type Item { c: Char, marks: List<Char> = [], cluster: Span }

fn Model.items(self, chars: [Char]) -> List<Item> {
  boundaries = @output(chars).boundaries
  var items = List<Item>()
  for at, original in chars {
    offset = text_of(chars[..at]).size
    cluster = covering(boundaries, Span { start: offset, end: offset + 1 }, :original)
    for c in @decomposed([original]) {
      if @is_base(c) {
        items.push(Item { c, cluster })
      } else if @role(c) is not :joiner and @has_letter_at(items, items.size - 1) {
        items[items.size - 1].marks.push(c)
      }
    }
  }

  items
}

fn Model.has_letter_at(self, items: [Item], at: Int) -> Bool {
  0 <= at < items.size and @role(items[at].c) is :letter
}

fn is_between_digits(items: [Item], at: Int) -> Bool {
  0 < at < items.size and items[at - 1..at + 1].all(item => item.c is '0'..='9')
}

fn Lists.past_gaps(self, items: [Item], from: Int) -> Int {
  var at = from
  while at < items.size and @gaps.has(items[at].c) { at += 1 }
  at
}

// Walks along both texts. Returns where the words end in the sheet, if they start at `first`.
fn Lists.end_of_match(self, words: [Item], sheet: [Item], first: Int) -> Int? {
  var i = @past_gaps(words, 0), j = first
  while @past_gaps(words, i) < words.size {
    if @gaps.has(words[i].c) {
      if @past_gaps(sheet, j) == j { return none }
      i = @past_gaps(words, i)
      j = @past_gaps(sheet, j)
    }

    found = try sheet.get(j)
    if not @are_alike(words[i].c, found.c) { return none }
    if not words[i].marks.all(a => found.marks.any(b => @are_alike(a, b))) { return none }
    i += 1
    j += 1
  }

  j
}

fn Model.matches(self, lists: Lists, words: [Char], sheet: [Char], scope: Scope) -> List<Span> {
  wanted = @items(words)
  items = @items(sheet)
  var found = List<Span>()
  for first in 0..items.size {
    end = lists.end_of_match(wanted, items, first) else continue
    if scope is :whole and (@has_letter_at(items, first - 1) or @has_letter_at(items, end)) {
      continue
    }

    if scope is :whole and (is_between_digits(items, first) or is_between_digits(items, end)) {
      continue
    }

    found.push_unique(Span { start: items[first].cluster.start, end: items[end - 1].cluster.end })
  }

  found.sorted_by(span => (span.start, span.end))
}

// Random words would seldom match, so these are a piece of the sheet with a few changes.
fn random_words(edit rng: random.Rng, sheet: [Char]) -> List<Char> {
  var words = List<Char>()
  for c in sheet[rng.below(sheet.size)..].first_items(1 + rng.below(7)) {
    if rng.below(8) > 0 { words.push(c) }
    if rng.below(8) == 0 { words += random_chars(edit rng, 1, characters) }
  }

  words
}

// One search that's drawn at random.
type Case { model: Model, lists: Lists, sheet: List<Char>, words: List<Char> }

// Its sheet has up to `max_size` characters, which are drawn from `choices`.
fn Case.new(edit rng: random.Rng, take model: Model, choices: [Char], max_size: Int) -> Case {
  lists = model.random_lists(edit rng)
  sheet = random_chars(edit rng, 1 + rng.below(max_size), choices)
  words = random_words(edit rng, sheet)
  Case { model, lists, sheet, words }
}

fn random_case(edit rng: random.Rng) -> Case {
  model = random_model(edit rng)
  choices = random_chars(edit rng, 2 + rng.below(8), characters)
  Case.new(edit rng, model, choices, max_size: 30)
}

fn Case.has_nothing_to_match(self) -> Bool {
  @model.items(@words).all(item => @lists.gaps.has(item.c))
}

fn Case.searcher(self, scope: Scope) -> Searcher { @model.searcher(@lists, @words, scope) }

fn Case.matches_in(self, sheet: [Char], scope: Scope) -> List<Span> {
  @model.matches(@lists, @words, sheet, scope)
}

// The words serve as a second sheet for the same searcher.
fn expect_same_matches(edit rng: random.Rng, case: Case, scope: Scope) {
  if case.has_nothing_to_match() {
    expect case.searcher(scope) fails :nothing_to_search_for
    return
  }

  var searcher = case.searcher(scope)
  for chars in [case.sheet[..], case.words[..]] {
    expect search_all(edit searcher, text_of(chars), 1 + rng.below(12))
      == case.matches_in(chars, scope)
  }
}

test "a search agrees with the model, however the sheet is cut" (seed: u32, scope: Scope) {
  var rng = random.new(seed)
  for _ in 0..5 {
    case = random_case(edit rng)
    expect_same_matches(edit rng, case, scope)
  }
}

// The tables may make a digit a letter or a gap, group it, or have it as part of another character.
test "a whole search of numbers agrees with the model, whatever the tables say of digits" (
  seed: u32,
) {
  var rng = random.new(seed)
  for _ in 0..10 {
    var model = random_model(edit rng)
    for digit in ['0', '9'] {
      model.roles[digit] = if rng.below(5) == 0 { :letter } else { :other }
    }

    choices = random_chars(edit rng, 1 + rng.below(4), characters) + ['0', '9']
    case = Case.new(edit rng, model, choices, max_size: 20)
    expect_same_matches(edit rng, case, :whole)
  }
}

// Takes in each cluster that lies wholly within the margin.
fn widened(range: Span, boundaries: [Boundary], margin: Int) -> WideMatch {
  near = boundaries
    .map(each => each.original)
    .filter(at => range.start - margin <= at <= range.end + margin)
  WideMatch { range, wide: Span { start: near[0], end: near[near.size - 1] } }
}

test "a search with a margin agrees with the model, however the sheet is cut" (
  seed: u32,
  scope: Scope,
) {
  var rng = random.new(seed)
  for _ in 0..5 {
    case = random_case(edit rng)
    if case.has_nothing_to_match() { continue }

    margin = if rng.below(8) == 0 { rng.below(1001) } else { rng.below(16) }
    var searcher = WideSearcher.new(case.searcher(scope), margin)
    for chars in [case.sheet[..], case.words[..]] {
      boundaries = case.model.output(chars).boundaries
      expect search_widely(edit searcher, text_of(chars), 1 + rng.below(12))
        == case.matches_in(chars, scope).map(range => widened(range, boundaries, margin))
    }
  }
}

test "a search refuses the same bytes as a normalizer, at the same offset" (
  bytes: List<u8>,
  seed: u32,
) {
  var rng = random.new(seed)
  model = Model { roles: Map(), parts: Map() }
  var normalizer = model.normalizer(), searcher = model.searcher(Lists {}, ['a'], :anywhere)
  var wide = WideSearcher.new(searcher, rng.below(5))
  _ = normalize(edit normalizer, bytes) catch refusal {
    expect search_all(edit searcher, bytes, 1 + rng.below(5)) fails refusal
    expect search_widely(edit wide, bytes, 1 + rng.below(5)) fails refusal
    return
  }

  expect search_all(edit searcher, bytes, 1 + rng.below(5)).size == bytes.count(byte => byte == 'a')
  expect search_widely(edit wide, bytes, 1 + rng.below(5)).size == bytes.count(byte => byte == 'a')
}
