// Facts about the units of a text.

part of matches

pub proof fn extends_in_steps(units: [Unit], first: [Char], second: [Char], alphabet: Alphabet) {
  claim extended(units, first + second, alphabet)
    == extended(extended(units, first, alphabet), second, alphabet)
  decreases second.size

  if not second.is_empty() {
    extends_in_steps(units, first, second[..second.size - 1], alphabet)
    prove (first + second)[..first.size + second.size - 1] == first + second[..second.size - 1]
  }
}

pub proof fn one_more_char(text: [Char], c: Char, alphabet: Alphabet) {
  claim units_in(text + [c], alphabet)
    == extended(units_in(text, alphabet), alphabet.tables.parts(c), alphabet)

  prove alphabet.tables.decomposed(text + [c])
    == alphabet.tables.decomposed(text) + alphabet.tables.parts(c)

  extends_in_steps([], alphabet.tables.decomposed(text), alphabet.tables.parts(c), alphabet)
}

// A run of gaps is one unit.
pub proof fn gaps_are_apart(parts: [Char], alphabet: Alphabet) {
  spec units = extended([], parts, alphabet)
  claim every at in 1..units.size { not (units[at - 1].base is :gap and units[at].base is :gap) }

  decreases parts.size

  if not parts.is_empty() { gaps_are_apart(parts[..parts.size - 1], alphabet) }
}
