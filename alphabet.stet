// The caller's gaps and groups, checked against its tables and arranged for quick lookup.

part proofs/alphabet

import ./tables { BadTable, Role, Tables, char_of, character, is_character }

// Characters that count as the same in a search.
pub data Group { codes: [u32] }

// All that a search knows about characters.
pub type Alphabet {
  pub readonly tables: Tables,
  gaps: Set<Char>,
  leaders: Map<Char, Char>,  // From each member of a group to its first.
}

// These are the gaps and groups that the caller gave, with nothing lost or added.
pub spec fn Alphabet.is_copy_of(self, gaps: [u32], groups: [Group]) -> Bool {
  (every c: Char { @is_gap(c) == gaps.has(u32(c)) }) and every a: Char {
    every b: Char { (@leader(a) == @leader(b)) == are_alike(a, b, groups) }
  }
}

spec fn are_alike(a: Char, b: Char, groups: [Group]) -> Bool {
  a == b or any group in groups { group.codes.has(u32(a)) and group.codes.has(u32(b)) }
}

// The lists that have to be accepted.
pub spec fn are_valid_lists(gaps: [u32], groups: [Group], tables: Tables) -> Bool {
  are_valid_gaps(gaps, tables) and are_valid_groups(groups, gaps, tables)
}

spec fn are_valid_gaps(gaps: [u32], tables: Tables) -> Bool {
  every at, code in gaps {
    can_be_listed(code, tables)
      and tables.role(char_of(code)) is :other
      and not gaps[..at].has(code)
  }
}

spec fn are_valid_groups(groups: [Group], gaps: [u32], tables: Tables) -> Bool {
  every at, group in groups { is_valid_group(group.codes, groups[..at], gaps, tables) }
}

spec fn is_valid_group(codes: [u32], earlier: [Group], gaps: [u32], tables: Tables) -> Bool {
  every at, code in codes {
    can_be_listed(code, tables)
      and not gaps.has(code)
      and not codes[..at].has(code)
      and (every group in earlier { not group.codes.has(code) })
      and kind_of(tables.role(char_of(code))) == kind_of(tables.role(char_of(codes[0])))
  }
}

spec fn can_be_listed(code: u32, tables: Tables) -> Bool {
  is_character(code)
    and tables.expansion(char_of(code)) is none
    and tables.role(char_of(code)) is not :joiner
}

// A role without its class.
spec fn kind_of(role: Role) -> Role {
  match role {
    :vowel(_) => :vowel(0)
    :accent(_) => :accent(0)
    :letter | :other | :joiner => role
  }
}

pub fn Alphabet.new(take tables: Tables, gaps: [u32], groups: [Group]) -> Alphabet fails BadTable {
  claim succeeds == are_valid_lists(gaps, groups, tables)
  claim if succeeds {
    identical(result.tables, tables) and result.is_copy_of(gaps, groups)
  }

  gap_set = index_gaps(gaps, tables)
  leaders = index_groups(groups, gap_set, proof_only(gaps), tables)
  proof leaders_tell_groups(leaders, groups, gaps, tables)
  Alphabet { tables, gaps: gap_set, leaders }
}

pub fn Alphabet.is_gap(self, c: Char) -> Bool { @gaps.has(c) }

// Two characters count as the same if they have the same leader.
pub fn Alphabet.leader(self, c: Char) -> Char { @leaders.get(c) else c }

fn index_gaps(codes: [u32], tables: Tables) -> Set<Char> {
  claim succeeds == are_valid_gaps(codes, tables)
  claim if succeeds { is_set_of(result, codes) }

  var gaps = Set<Char>()
  for at, code in codes {
    invariant are_valid_gaps(codes[..at], tables) and is_set_of(gaps, codes[..at])

    c = searchable(code, tables)
    if gaps.has(c) { fail BadTable { fault: :listed_twice, code } }
    if tables.role(c) is not :other { fail BadTable { fault: :letter_or_mark_as_gap, code } }
    gaps.add(c)
  }

  gaps
}

fn index_groups(
  groups: [Group],
  gaps: Set<Char>,
  gap_codes: ProofOnly<List<u32>>,
  tables: Tables,
) -> Map<Char, Char> {
  proved require is_set_of(gaps, gap_codes)
  claim succeeds == are_valid_groups(groups, gap_codes, tables)
  claim if succeeds { is_index_of(result, groups, []) }

  var leaders = Map<Char, Char>()
  for done, group in groups {
    invariant are_valid_groups(groups[..done], gap_codes, tables)
    invariant is_index_of(leaders, groups[..done], [])

    for at, code in group.codes {
      invariant is_valid_group(group.codes[..at], groups[..done], gap_codes, tables)
      invariant is_index_of(leaders, groups[..done], group.codes[..at])

      c = searchable(code, tables)
      if gaps.has(c) or leaders.has(c) { fail BadTable { fault: :listed_twice, code } }

      leader = character(group.codes[0])
      if not can_share_a_group(tables.role(c), tables.role(leader)) {
        fail BadTable { fault: :mixed_group, code }
      }

      leaders[c] = leader
    }
  }

  leaders
}

// A search never sees a combined character or a joiner, so listing one would do nothing.
fn searchable(code: u32, tables: Tables) -> Char {
  claim succeeds == can_be_listed(code, tables)
  claim if succeeds { result == char_of(code) and u32(result) == code }

  c = character(code)
  if tables.expansion(c) is not none { fail BadTable { fault: :combined_character, code } }
  if tables.role(c) is :joiner { fail BadTable { fault: :joiner, code } }
  c
}

table can_share_a_group(a: Role, b: Role) -> Bool {
  :letter    | :letter    => true
  :vowel(_)  | :vowel(_)  => true
  :accent(_) | :accent(_) => true
  :other     | :other     => true
  _          | _          => false
}
