// Breaks text into tokens, which are what a search compares one for one.

import ./alphabet { Alphabet }
import ./matches { as_units, extended, followed_by, units_in, wanted_in }

// A letter or another character is held as the leader of its group.
pub type Base = gap | letter(Char) | other(Char)

// A letter with its marks, a whole run of gaps, or any other character that isn't a mark.
pub data Token {
  base: Base,
  marks: List<Char> = [],  // Their leaders, each once.
  // The base doesn't tell these, since the caller may put a digit in a group or among the gaps.
  starts_with_digit: Bool = false,
  ends_with_digit: Bool = false,
}

// Returns the tokens of the words, without the gaps at either end.
pub fn tokenize_words(words: Str, alphabet: Alphabet) -> List<Token> {
  claim as_units(result) == wanted_in(words.char_list(), alphabet)
  claim result.is_empty() or result[result.size - 1].base is not :gap

  var tokens = List<Token>()
  spec var done = List<Char>()
  for c in words.chars {
    invariant done + _rest.char_list() == words.char_list()
    invariant as_units(tokens) == units_in(done, alphabet)

    proof matches.one_more_char(done, c, alphabet)
    spec done = done + [c]
    add_parts(edit tokens, alphabet.tables.expansion(c) else [c], alphabet)
  }

  prove done == words.char_list()
  proof matches.gaps_are_apart(alphabet.tables.decomposed(done), alphabet)
  if tokens.last()?.base == :gap { _ = tokens.pop() }
  if tokens.first()?.base == :gap { _ = tokens.remove(0) }
  tokens
}

// Adds more of a decomposed text, which may change the last token but no earlier one.
pub fn add_parts(edit tokens: List<Token>, parts: [Char], alphabet: Alphabet) {
  claim as_units(tokens) == extended(as_units(old tokens), parts, alphabet)

  for c in parts { add_part(edit tokens, c, alphabet) }
}

fn add_part(edit tokens: List<Token>, c: Char, alphabet: Alphabet) {
  claim as_units(tokens) == followed_by(as_units(old tokens), c, alphabet)

  match alphabet.tables.role(c) {
    :letter => tokens.push(token_of(c, :letter(alphabet.leader(c))))
    :other if alphabet.is_gap(c) => {
      if tokens.last()?.base == :gap {
        tokens[tokens.size - 1].ends_with_digit = c.is_digit()
      } else {
        tokens.push(token_of(c, :gap))
      }
    }
    :other => tokens.push(token_of(c, :other(alphabet.leader(c))))
    :vowel(_) | :accent(_) => {
      if is_letter_at(tokens, tokens.size - 1) {
        tokens[tokens.size - 1].marks.push_unique(alphabet.leader(c))
      }
    }
    :joiner => {}
  }
}

fn token_of(c: Char, base: Base) -> Token {
  Token { base, starts_with_digit: c.is_digit(), ends_with_digit: c.is_digit() }
}

// Whether the token at this index begins between two digits.
pub fn is_inside_number(tokens: [Token], at: Int) -> Bool {
  0 < at < tokens.size and tokens[at - 1].ends_with_digit and tokens[at].starts_with_digit
}

// It's false if the index is past either end.
pub fn is_letter_at(tokens: [Token], at: Int) -> Bool {
  tokens.get(at) is some(token) and token.base is :letter(_)
}

// Whether this token of the sheet will do for that one of the words.
pub fn Token.satisfies(self, wanted: Token) -> Bool {
  @base == wanted.base and wanted.marks.all(mark => @marks.has(mark))
}
