// Facts about text that's written a cluster at a time.

part of clusters

// Writing the open cluster completes the canonical order of everything.
pub proof fn closing_completes(all: [Char], written: [Char], open: [Char], tables: Tables) {
  require is_divided(all, written, open, tables)
  claim written + canonical(open, tables) == canonical(all, tables)

  ordering.splits(all[..written.size], open, tables)
}

proof fn one_more_char(all: [Char], written: [Char], open: [Char], parts: [Char], tables: Tables) {
  require is_divided(all, written, open, tables), not parts.is_empty()
  claim is_divided(all + parts, written, open + parts, tables)
  claim if open.is_empty() or tables.class(parts[0]) == 0 {
    is_divided(all + parts, written + canonical(open, tables), parts, tables)
  }

  closing_completes(all, written, open, tables)
}

// Going on from the open cluster is the same as reading everything at once.
pub proof fn divides_again(
  all: [Char],
  written: [Char],
  open: [Char],
  more: [Char],
  more_written: [Char],
  still_open: [Char],
  tables: Tables,
) {
  require is_divided(all, written, open, tables)
  require is_divided(open + more, more_written, still_open, tables)
  claim is_divided(all + more, written + more_written, still_open, tables)

  first = all[..written.size]
  second = (open + more)[..more_written.size]
  ordering.splits(first, second, tables)
}
