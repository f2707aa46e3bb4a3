// The character tables that the C program supplies, checked and arranged for quick lookup.

part proofs/tables

// What a character is. A vowel or an accent holds its combining class, by which marks are sorted.
// - `other` is anything that can't carry a mark, such as a space. Unlisted characters are these.
// - `vowel` is a mark that the vowels-only version keeps.
// - `accent` is a mark that only the fully marked version keeps, such as a chanting mark.
// - `joiner` is an invisible accent of class 0 that's never reported, such as U+034F or U+200D.
pub type Role = other | letter | vowel(u8) | accent(u8) | joiner

pub table is_mark(role: Role) -> Bool {
  :other or :letter                  => false
  :vowel(_) or :accent(_) or :joiner => true
}

// Whether only the fully marked version keeps it.
pub table is_accent(role: Role) -> Bool {
  :other or :letter or :vowel(_) => false
  :accent(_) or :joiner          => true
}

// Gives a role to the code points from `first` to `last`, inclusive.
pub data CodeRange { first: u32, last: u32, role: Role }

// Says that a combined character stands for its parts, which may be combined characters too.
pub data Decomposition { code: u32, parts: [u32] }

// Only a search's gaps and groups can have the last four.
pub type TableFault =
  | not_a_character
  | backward_range
  | listed_twice
  | no_parts
  | endless
  | combined_character
  | joiner
  | letter_or_mark_as_gap
  | mixed_group

// Why the tables were refused, and the code point at which to look.
pub data BadTable { fault: TableFault, code: u32 }

pub type Tables {
  roles: List<Role>,  // By code point, up to the highest that's listed.
  expansions: Map<Char, List<Char>>,
}
  claim is_fully_expanded(@expansions)

// No combined character stands for nothing, or for another combined character.
spec fn is_fully_expanded(expansions: Map<Char, List<Char>>) -> Bool {
  every _, parts in expansions {
    not parts.is_empty() and every c in parts { not expansions.has(c) }
  }
}

// These are the tables that the caller gave, with nothing lost or added.
pub spec fn Tables.is_copy_of(self, ranges: [CodeRange], decompositions: [Decomposition]) -> Bool {
  every c: Char {
    @has_listed_role(c, ranges) and @has_listed_parts(c, decompositions)
  }
}

// A character has the role of its range, or is `other` if it's in none.
spec fn Tables.has_listed_role(self, c: Char, ranges: [CodeRange]) -> Bool {
  (every range in ranges {
    if covers(range, Int(c)) { @role(c) == range.role }
  }) and (@role(c) is :other or any range in ranges { covers(range, Int(c)) })
}

// A combined character stands for all that its listed parts do, in order. Any other is left alone.
spec fn Tables.has_listed_parts(self, c: Char, decompositions: [Decomposition]) -> Bool {
  (every each in decompositions {
    if each.code == u32(c) {
      @parts(c) == @decomposed(each.parts.map(code => char_of(code)))
    }
  }) and (@parts(c) == [c] or any each in decompositions { each.code == u32(c) })
}

spec fn covers(range: CodeRange, code: Int) -> Bool { range.first <= code <= range.last }

pub spec fn char_of(code: Int) -> Char { Char.of(u32.of(code) else 0) else '\0' }

// The tables that have to be accepted.
pub spec fn are_valid(ranges: [CodeRange], decompositions: [Decomposition]) -> Bool {
  are_valid_ranges(ranges)
    and are_valid_decompositions(decompositions)
    and not has_cycle(decompositions)
}

spec fn are_valid_ranges(ranges: [CodeRange]) -> Bool {
  every at, range in ranges {
    is_character(range.first)
      and is_character(range.last)
      and range.first <= range.last
      and every earlier in ranges[..at] { earlier.last < range.first or range.last < earlier.first }
  }
}

spec fn are_valid_decompositions(decompositions: [Decomposition]) -> Bool {
  every at, each in decompositions {
    is_character(each.code)
      and not each.parts.is_empty()
      and (every code in each.parts { is_character(code) })
      and every earlier in decompositions[..at] { earlier.code != each.code }
  }
}

pub spec fn is_character(code: u32) -> Bool { code < 0xD800 or 0xDFFF < code <= 0x10FFFF }

spec fn has_cycle(decompositions: [Decomposition]) -> Bool {
  any chars: List<Char> { is_cycle(chars, decompositions) }
}

// Each of these characters has one of them as a part, so taking them apart would never end.
spec fn is_cycle(chars: [Char], decompositions: [Decomposition]) -> Bool {
  not chars.is_empty() and every c in chars {
    any each in decompositions {
      each.code == u32(c) and any code in each.parts { chars.has(char_of(code)) }
    }
  }
}

pub fn Tables.new(ranges: [CodeRange], decompositions: [Decomposition]) -> Tables fails BadTable {
  claim succeeds == are_valid(ranges, decompositions)
  claim if succeeds { result.is_copy_of(ranges, decompositions) }

  roles = index_roles(ranges)
  parts = index_parts(decompositions)
  proof has_the_same_cycles(parts, decompositions)
  Tables { roles, expansions: expand_fully(parts) }
}

pub fn Tables.role(self, c: Char) -> Role { @roles.get(Int(c)) else :other }

// Returns the combining class. A character of class 0 never moves, and no mark moves past it.
pub fn Tables.class(self, c: Char) -> u8 {
  claim result == if @role(c) is :vowel(listed) | :accent(listed) { listed } else { 0 }

  match @role(c) {
    :vowel(class) | :accent(class) => class
    :other | :letter | :joiner => 0
  }
}

// Returns all that a combined character stands for, or none if it isn't a combined character.
pub fn Tables.expansion(self, c: Char) -> [Char]? { try @expansions.get(c) }

pub spec fn Tables.parts(self, c: Char) -> [Char] {
  claim not result.is_empty()
  claim every part in result { @expansion(part) is none }

  @expansion(c) else [c]
}

pub spec fn Tables.decomposed(self, chars: [Char]) -> [Char] { chars.flat_map(c => @parts(c)) }

pub fn character(code: u32) -> Char {
  Char.of(code) else fail BadTable { fault: :not_a_character, code }
}

fn index_roles(ranges: [CodeRange]) -> List<Role> {
  claim succeeds == are_valid_ranges(ranges)
  claim if succeeds {
    every range in ranges {
      range.last < result.size and every code, role in result {
        if covers(range, code) { role == range.role }
      }
    }
  }

  claim if succeeds {
    every code, role in result {
      role is :other or any range in ranges { covers(range, code) }
    }
  }

  var roles = List<Role?>()
  for at, range in ranges {
    invariant are_valid_ranges(ranges[..at])
    invariant every earlier in ranges[..at] {
      earlier.last < roles.size and every code, role in roles {
        if covers(earlier, code) { role == earlier.role }
      }
    }

    invariant every code, role in roles {
      role is none or any earlier in ranges[..at] { covers(earlier, code) }
    }

    first = Int(character(range.first))
    last = Int(character(range.last))
    if first > last { fail BadTable { fault: :backward_range, code: range.first } }

    roles.grow_to(last + 1, none)
    spec before = roles
    prove every earlier in ranges[..at] {
      earlier.last < range.first
        or range.last < earlier.first
        or before[max(first, Int(earlier.first))] is not none
    }

    for code in first..last + 1 {
      invariant every i in 0..roles.size {
        if first <= i < code {
          before[i] is none and roles[i] == range.role
        } else {
          roles[i] == before[i]
        }
      }

      if roles[code] is not none { fail BadTable { fault: :listed_twice, code: u32(code) } }
      roles[code] = range.role
    }
  }

  roles.map(role => role else :other)
}

fn index_parts(decompositions: [Decomposition]) -> Map<Char, List<Char>> {
  claim succeeds == are_valid_decompositions(decompositions)
  claim if succeeds {
    every _, direct in result { not direct.is_empty() }
  }

  claim if succeeds { is_index_of(result, decompositions) }

  var parts = Map<Char, List<Char>>()
  for at, each in decompositions {
    invariant is_index_of(parts, decompositions[..at])

    combined = character(each.code)
    if parts.has(combined) { fail BadTable { fault: :listed_twice, code: each.code } }

    // A mark that stood for nothing would vanish from the fully marked version.
    if each.parts.is_empty() { fail BadTable { fault: :no_parts, code: each.code } }
    parts[combined] = each.parts.map(code => character(code))
  }

  parts
}

// Replaces each part that's itself a combined character, until none is left. Each round expands
// the characters whose parts are done, so a round that expands none has met a cycle.
fn expand_fully(parts: Map<Char, List<Char>>) -> Map<Char, List<Char>> {
  proved require every _, direct in parts { not direct.is_empty() }
  claim fails == any chars: List<Char> { is_cycle_in(chars, parts) }
  claim if succeeds { is_fully_expanded(result) }
  claim if succeeds {
    is_expanded_so_far(result, parts) and follows_parts(result, parts)
  }

  claim if succeeds {
    every c, _ in parts { result.has(c) }
  }

  var expansions = Map<Char, List<Char>>(), waiting = parts.keys()
  while not waiting.is_empty() {
    decreases waiting.size
    invariant every c in waiting { parts.has(c) }
    invariant is_expanded_so_far(expansions, parts) and follows_parts(expansions, parts)

    var blocked = List<Char>()
    for turn, combined in waiting {
      invariant avoids_cycles(expansions, parts)
      invariant blocked.size <= turn and every c in blocked { parts.has(c) }
      invariant blocked.size < turn or every c in blocked {
        parts.get(c) is some(direct) and not is_ready(direct, expansions, parts)
      }

      invariant is_expanded_so_far(expansions, parts) and follows_parts(expansions, parts)
      invariant every c, _ in parts {
        expansions.has(c) or blocked.has(c) or waiting[turn..].has(c)
      }

      direct = parts.get(combined) else panic("only listed characters wait")
      if direct.any(part => parts.has(part) and not expansions.has(part)) {
        blocked.push(combined)
        continue
      }

      var expansion = List<Char>()
      for at, part in direct {
        invariant expansion.size >= at and every c in expansion { not parts.has(c) }
        invariant expansion == replaced(direct[..at], expansions)

        if expansions.get(part) is some(inner) {
          expansion.extend(inner)
        } else {
          expansion.push(part)
        }
      }

      spec before = expansions
      expansions[combined] = expansion
      proof one_more_expansion(before, expansions, parts, combined)
    }

    prove if blocked.size == waiting.size { is_cycle_in(blocked, parts) }
    if blocked.size == waiting.size {
      fail BadTable { fault: :endless, code: u32(one_in_a_cycle(blocked, parts)) }
    }

    waiting = blocked
  }

  expansions
}

// Some blocked characters only lead to a cycle. But each has a blocked part, so a walk that takes
// as many steps as there are of them ends inside one.
fn one_in_a_cycle(blocked: [Char], parts: Map<Char, List<Char>>) -> Char {
  proved require is_cycle_in(blocked, parts)

  var c = blocked[0]
  for _ in blocked {
    direct = parts.get(c) else panic("only listed characters are blocked")
    c = direct.first_where(part => blocked.has(part)) else panic("one of its parts blocks it")
  }

  c
}
