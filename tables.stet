// The character tables that the C program supplies, checked and arranged for quick lookup.

// What a character is. A vowel or an accent holds its combining class, by which marks are sorted.
// - `other` is anything that can't carry a mark, such as a space. Unlisted characters are these.
// - `vowel` is a mark that the vowels-only version keeps.
// - `accent` is a mark that only the fully marked version keeps, such as a chanting mark.
// - `joiner` is an invisible accent of class 0 that's never reported, such as U+034F or U+200D.
pub type Role = other | letter | vowel(u8) | accent(u8) | joiner

pub table is_mark(role: Role) -> Bool {
  :other or :letter                  => false
  :vowel(_) or :accent(_) or :joiner => true
}

// Whether only the fully marked version keeps it.
pub table is_accent(role: Role) -> Bool {
  :other or :letter or :vowel(_) => false
  :accent(_) or :joiner          => true
}

// Gives a role to the code points from `first` to `last`, inclusive.
pub data CodeRange { first: u32, last: u32, role: Role }

// Says that a combined character stands for its parts, which may be combined characters too.
pub data Decomposition { code: u32, parts: [u32] }

pub type TableFault = not_a_character | backward_range | listed_twice | no_parts | endless

// Why the tables were refused, and the code point at which to look.
pub data BadTable { fault: TableFault, code: u32 }

pub type Tables {
  roles: List<Role>,  // By code point, up to the highest that's listed.
  expansions: Map<Char, List<Char>>,
}
  claim is_fully_expanded(@expansions)

// No combined character stands for nothing, or for another combined character.
spec fn is_fully_expanded(expansions: Map<Char, List<Char>>) -> Bool {
  every _, parts in expansions {
    not parts.is_empty() and every c in parts { not expansions.has(c) }
  }
}

pub fn Tables.new(ranges: [CodeRange], decompositions: [Decomposition]) -> Tables fails BadTable {
  Tables { roles: index_roles(ranges), expansions: expand_fully(index_parts(decompositions)) }
}

pub fn Tables.role(self, c: Char) -> Role { @roles.get(Int(c)) else :other }

// Returns the combining class. A character of class 0 never moves, and no mark moves past it.
pub fn Tables.class(self, c: Char) -> u8 {
  match @role(c) {
    :vowel(class) | :accent(class) => class
    :other | :letter | :joiner => 0
  }
}

// Returns all that a combined character stands for, or none if it isn't a combined character.
pub fn Tables.expansion(self, c: Char) -> [Char]? { try @expansions.get(c) }

pub spec fn Tables.parts(self, c: Char) -> [Char] {
  claim not result.is_empty()
  claim every part in result { @expansion(part) is none }

  @expansion(c) else [c]
}

pub spec fn Tables.decomposed(self, chars: [Char]) -> [Char] { chars.flat_map(c => @parts(c)) }

fn character(code: u32) -> Char {
  Char.of(code) else fail BadTable { fault: :not_a_character, code }
}

fn index_roles(ranges: [CodeRange]) -> List<Role> {
  var roles = List<Role?>()
  for range in ranges {
    first = Int(character(range.first))
    last = Int(character(range.last))
    if first > last { fail BadTable { fault: :backward_range, code: range.first } }

    roles.grow_to(last + 1, none)
    for code in first..=last {
      if roles[code] is not none { fail BadTable { fault: :listed_twice, code: u32(code) } }
      roles[code] = range.role
    }
  }

  roles.map(role => role else :other)
}

fn index_parts(decompositions: [Decomposition]) -> Map<Char, List<Char>> {
  claim if succeeds {
    every _, direct in result { not direct.is_empty() }
  }

  var parts = Map<Char, List<Char>>()
  for each in decompositions {
    combined = character(each.code)
    if parts.has(combined) { fail BadTable { fault: :listed_twice, code: each.code } }

    // A mark that stood for nothing would vanish from the fully marked version.
    if each.parts.is_empty() { fail BadTable { fault: :no_parts, code: each.code } }
    parts[combined] = each.parts.map(code => character(code))
  }

  parts
}

// Replaces each part that's itself a combined character, until none is left. Each round expands
// the characters whose parts are done, so a round that expands none has met a cycle.
fn expand_fully(parts: Map<Char, List<Char>>) -> Map<Char, List<Char>> {
  proved require every _, direct in parts { not direct.is_empty() }
  claim if succeeds { is_fully_expanded(result) }

  var expansions = Map<Char, List<Char>>(), waiting = parts.keys()
  while not waiting.is_empty() {
    invariant is_expanded_so_far(expansions, parts)

    var blocked = List<Char>()
    for combined in waiting {
      direct = parts.get(combined) else panic("only listed characters wait")
      if direct.any(part => parts.has(part) and not expansions.has(part)) {
        blocked.push(combined)
        continue
      }

      var expansion = List<Char>()
      for at, part in direct {
        invariant expansion.size >= at and every c in expansion { not parts.has(c) }

        if expansions.get(part) is some(inner) {
          expansion.extend(inner)
        } else {
          expansion.push(part)
        }
      }

      expansions[combined] = expansion
    }

    if blocked.size == waiting.size { fail BadTable { fault: :endless, code: u32(blocked[0]) } }
    waiting = blocked
  }

  expansions
}

spec fn is_expanded_so_far(
  expansions: Map<Char, List<Char>>,
  parts: Map<Char, List<Char>>,
) -> Bool {
  every combined, expansion in expansions {
    parts.has(combined) and not expansion.is_empty() and every c in expansion { not parts.has(c) }
  }
}
