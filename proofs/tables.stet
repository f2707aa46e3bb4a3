// What holds of the tables while they're being copied.

part of tables

// The map has the listed parts of each listed character, and no others.
spec fn is_index_of(parts: Map<Char, List<Char>>, decompositions: [Decomposition]) -> Bool {
  (every each in decompositions {
    u32(char_of(each.code)) == each.code
      and parts.get(char_of(each.code)) is some(direct)
      and direct == each.parts.map(code => char_of(code))
  })
    and every c, _ in parts {
      any each in decompositions { each.code == u32(c) }
    }
}

spec fn is_expanded_so_far(
  expansions: Map<Char, List<Char>>,
  parts: Map<Char, List<Char>>,
) -> Bool {
  every combined, expansion in expansions {
    parts.has(combined) and not expansion.is_empty() and every c in expansion { not parts.has(c) }
  }
}

spec fn replaced(chars: [Char], expansions: Map<Char, List<Char>>) -> [Char] {
  chars.flat_map(c => expansions.get(c) else [c])
}

// None of these parts is still waiting to be expanded.
spec fn is_ready(
  direct: [Char],
  expansions: Map<Char, List<Char>>,
  parts: Map<Char, List<Char>>,
) -> Bool {
  every part in direct { expansions.has(part) or not parts.has(part) }
}

// Each expansion is made of those of its direct parts, which are all done.
spec fn follows_parts(expansions: Map<Char, List<Char>>, parts: Map<Char, List<Char>>) -> Bool {
  every combined, expansion in expansions {
    parts.get(combined) is some(direct)
      and is_ready(direct, expansions, parts)
      and expansion == replaced(direct, expansions)
  }
}

// A new expansion doesn't disturb the others, since none of them was waiting for it.
proof fn one_more_expansion(
  before: Map<Char, List<Char>>,
  after: Map<Char, List<Char>>,
  parts: Map<Char, List<Char>>,
  combined: Char,
) {
  require follows_parts(before, parts)
  require parts.get(combined) is some(direct)
    and is_ready(direct, before, parts)
    and after.get(combined) is some(expansion)
    and expansion == replaced(direct, before)
  require every c: Char { c == combined or after.get(c) == before.get(c) }
  claim follows_parts(after, parts)

  prove every _, direct in parts {
    if is_ready(direct, before, parts) { replaced(direct, after) == replaced(direct, before) }
  } by {
    replaced_alike(direct, before, after)
  }
}

proof fn replaced_alike(chars: [Char], a: Map<Char, List<Char>>, b: Map<Char, List<Char>>) {
  require every c in chars { a.get(c) == b.get(c) }
  claim replaced(chars, a) == replaced(chars, b)
}

spec fn is_cycle_in(chars: [Char], parts: Map<Char, List<Char>>) -> Bool {
  not chars.is_empty() and every c in chars {
    parts.get(c) is some(direct) and any part in direct { chars.has(part) }
  }
}

// No character of a cycle is ever expanded, since one of them would have to be the first.
spec fn avoids_cycles(expansions: Map<Char, List<Char>>, parts: Map<Char, List<Char>>) -> Bool {
  every chars: List<Char> {
    if is_cycle_in(chars, parts) {
      every c in chars { not expansions.has(c) }
    }
  }
}

proof fn has_the_same_cycles(parts: Map<Char, List<Char>>, decompositions: [Decomposition]) {
  require is_index_of(parts, decompositions)
  claim every chars: List<Char> { is_cycle_in(chars, parts) == is_cycle(chars, decompositions) }
}
