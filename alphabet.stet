// The caller's gaps and groups, checked against its tables and arranged for quick lookup.

import ./tables { BadTable, Role, Tables, character }

// Characters that count as the same in a search.
pub data Group { codes: [u32] }

// All that a search knows about characters.
pub type Alphabet {
  pub readonly tables: Tables,
  gaps: Set<Char>,
  leaders: Map<Char, Char>,  // From each member of a group to its first.
}

pub fn Alphabet.new(take tables: Tables, gaps: [u32], groups: [Group]) -> Alphabet fails BadTable {
  gap_set = index_gaps(gaps, tables)
  leaders = index_groups(groups, gap_set, tables)
  Alphabet { tables, gaps: gap_set, leaders }
}

pub fn Alphabet.is_gap(self, c: Char) -> Bool { @gaps.has(c) }

// Two characters count as the same if they have the same leader.
pub fn Alphabet.leader(self, c: Char) -> Char { @leaders.get(c) else c }

fn index_gaps(codes: [u32], tables: Tables) -> Set<Char> {
  var gaps = Set<Char>()
  for code in codes {
    c = searchable(code, tables)
    if gaps.has(c) { fail BadTable { fault: :listed_twice, code } }
    if tables.role(c) is not :other { fail BadTable { fault: :letter_or_mark_as_gap, code } }
    gaps.add(c)
  }

  gaps
}

fn index_groups(groups: [Group], gaps: Set<Char>, tables: Tables) -> Map<Char, Char> {
  var leaders = Map<Char, Char>()
  for group in groups {
    for code in group.codes {
      c = searchable(code, tables)
      if gaps.has(c) or leaders.has(c) { fail BadTable { fault: :listed_twice, code } }

      leader = character(group.codes[0])
      if not can_share_a_group(tables.role(c), tables.role(leader)) {
        fail BadTable { fault: :mixed_group, code }
      }

      leaders[c] = leader
    }
  }

  leaders
}

// A search never sees a combined character or a joiner, so listing one would do nothing.
fn searchable(code: u32, tables: Tables) -> Char {
  c = character(code)
  if tables.expansion(c) is not none { fail BadTable { fault: :combined_character, code } }
  if tables.role(c) is :joiner { fail BadTable { fault: :joiner, code } }
  c
}

table can_share_a_group(a: Role, b: Role) -> Bool {
  :letter    | :letter    => true
  :vowel(_)  | :vowel(_)  => true
  :accent(_) | :accent(_) => true
  :other     | :other     => true
  _          | _          => false
}
