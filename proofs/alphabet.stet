// What holds of the gaps and groups while they're being copied.

part of alphabet

spec fn is_set_of(chars: Set<Char>, codes: [u32]) -> Bool {
  every c: Char { chars.has(c) == codes.has(u32(c)) }
}

// The map leads each member of these groups, and of one more, to its group's first. It has no
// others.
spec fn is_index_of(leaders: Map<Char, Char>, groups: [Group], more: [u32]) -> Bool {
  (every group in groups { leads_to_first(leaders, group.codes) })
    and leads_to_first(leaders, more)
    and every c, _ in leaders {
      more.has(u32(c)) or any group in groups { group.codes.has(u32(c)) }
    }
}

spec fn leads_to_first(leaders: Map<Char, Char>, codes: [u32]) -> Bool {
  every code in codes {
    u32(char_of(code)) == code and leaders.get(char_of(code)) == char_of(codes[0])
  }
}

proof fn leaders_tell_groups(
  leaders: Map<Char, Char>,
  groups: [Group],
  gaps: [u32],
  tables: Tables,
) {
  require is_index_of(leaders, groups, []), are_valid_groups(groups, gaps, tables)
  claim every a: Char {
    every b: Char {
      ((leaders.get(a) else a) == (leaders.get(b) else b)) == are_alike(a, b, groups)
    }
  }
}
