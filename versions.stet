// Says what the versions of a whole text are, with no thought of chunks. Only claims use this.

part proofs/versions

import ./offsets { Version }
import ./ordering { canonical }
import ./tables { Tables }

pub spec fn version_of(original: [Char], version: Version, tables: Tables) -> [Char] {
  parts = tables.decomposed(original)
  match version {
    :original => original
    :marked => canonical(parts, tables)
    :vowels => canonical(parts.filter(c => is_base_or_vowel(c, tables)), tables)
    :bare => parts.filter(c => is_base(c, tables))
  }
}

// A base is any character that isn't a mark.
pub spec fn is_base(c: Char, tables: Tables) -> Bool { tables.role(c) is :letter | :other }

pub spec fn is_base_or_vowel(c: Char, tables: Tables) -> Bool {
  tables.role(c) is :letter | :other | :vowel(_)
}

// The text can be cut here without parting a mark from its letter: at either end, or before a
// character whose first part is a base.
pub spec fn is_edge(original: [Char], at: Int, tables: Tables) -> Bool {
  at == 0
    or at == original.size
    or 0 < at < original.size and is_base(tables.parts(original[at])[0], tables)
}

// The clusters that have ended. That's all but the last, which may still get more marks.
pub spec fn ended(original: [Char], tables: Tables) -> [Char] {
  claim result.is_prefix_of(original) and (original.is_empty() or result.size < original.size)
  claim is_edge(original, result.size, tables)
  claim every at in result.size + 1..original.size { not is_edge(original, at, tables) }

  if original.is_empty() { return [] }
  earlier = original[..original.size - 1]
  if is_edge(original, earlier.size, tables) { earlier } else { ended(earlier, tables) }
}

pub spec fn size_of(chars: [Char]) -> Int { chars.sum(c => c.utf8_size()) }
