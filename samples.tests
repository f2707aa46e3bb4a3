// What the tests share. Marks are spelled by name, since an editor may reorder literal ones.

import ./alphabet { Group }
import ./clusters { Output }
import ./margins { WideMatch }
import ./niqqud { Normalizer, Searcher, WideSearcher }
import ./offsets { Span }
import ./search { Scope }
import ./tables { CodeRange, Decomposition, Role, Tables }

pub const alef = 'א'
pub const bet = 'ב'
pub const lamed = 'ל'
pub const shin = 'ש'
pub const hiriq = '\u{5B4}'
pub const patah = '\u{5B7}'
pub const qamats = '\u{5B8}'
pub const dagesh = '\u{5BC}'
pub const meteg = '\u{5BD}'
pub const shin_dot = '\u{5C1}'
pub const etnahta = '\u{591}'
pub const munah = '\u{5A3}'
pub const zaqef = '\u{594}'
pub const grapheme_joiner = '\u{34F}'
pub const bet_with_dagesh = '\u{FB31}'
pub const shin_with_dagesh = '\u{FB49}'
pub const shin_with_dagesh_and_dot = '\u{FB2C}'
pub const alef_lamed = '\u{FB4F}'
pub const dialytika = '\u{308}'
pub const tonos = '\u{301}'
pub const dialytika_tonos = '\u{344}'  // A mark that stands for two marks.

fn only(c: Char, role: Role) -> CodeRange { CodeRange { first: u32(c), last: u32(c), role } }

// The classes are Unicode's.
pub const ranges: List<CodeRange> = [
  CodeRange { first: 0x5D0, last: 0x5EA, role: :letter },
  only(hiriq, :vowel(14)),
  only(patah, :vowel(17)),
  only(qamats, :vowel(18)),
  only(dagesh, :vowel(21)),
  only(meteg, :accent(22)),
  only(shin_dot, :vowel(24)),
  only(etnahta, :accent(220)),
  only(munah, :accent(220)),
  only(zaqef, :accent(230)),
  only(dialytika, :vowel(230)),
  only(tonos, :accent(230)),
  only(grapheme_joiner, :joiner),
]

pub const decompositions: [Decomposition; 5] = [
  Decomposition { code: u32(bet_with_dagesh), parts: [u32(bet), u32(dagesh)] },
  Decomposition { code: u32(shin_with_dagesh), parts: [u32(shin), u32(dagesh)] },
  Decomposition {
    code: u32(shin_with_dagesh_and_dot),
    parts: [u32(shin_with_dagesh), u32(shin_dot)],
  },
  Decomposition { code: u32(alef_lamed), parts: [u32(alef), u32(lamed)] },
  Decomposition { code: u32(dialytika_tonos), parts: [u32(dialytika), u32(tonos)] },
]

pub fn hebrew_tables() -> Tables { Tables.new(ranges, decompositions) }

// Pushes a whole text in chunks, finishes it, and joins the outputs.
pub fn normalize(edit normalizer: Normalizer, text: [u8], chunk_size: Size = 1000) -> Output {
  var whole = Output {}
  for chunk in text.chunks(chunk_size) { append(edit whole, normalizer.push(chunk)) }
  append(edit whole, normalizer.finish())
  whole
}

fn append(edit whole: Output, next: Output) {
  whole.marked += next.marked
  whole.vowels += next.vowels
  whole.bare += next.bare
  whole.boundaries += next.boundaries
  whole.findings += next.findings
}

pub fn hebrew_searcher(words: [u8], scope: Scope = :anywhere) -> Searcher {
  groups = [Group { codes: ['x', 'y'] }, Group { codes: [u32(etnahta), u32(munah)] }]
  Searcher.new(ranges, decompositions, [' ', '-', '\n'], groups, words, scope)
}

// Pushes a whole sheet in chunks, finishes it, and joins the matches.
pub fn search_all(edit searcher: Searcher, sheet: [u8], chunk_size: Size = 1000) -> List<Span> {
  var found = List<Span>()
  for chunk in sheet.chunks(chunk_size) { found += searcher.push(chunk) }
  found + searcher.finish()
}

// The same, with a margin.
pub fn search_widely(
  edit searcher: WideSearcher,
  sheet: [u8],
  chunk_size: Size = 1000,
) -> List<WideMatch> {
  var found = List<WideMatch>()
  for chunk in sheet.chunks(chunk_size) { found += searcher.push(chunk) }
  found + searcher.finish()
}
