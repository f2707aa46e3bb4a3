// Sorts marks by their combining class, as Unicode's canonical ordering does.

part proofs/ordering

import ./tables { Tables }

// The order that's wanted. Each mark in turn moves back past the marks of a higher class.
pub spec fn canonical(chars: [Char], tables: Tables) -> [Char] {
  claim result.size == chars.size

  last = chars.last() else return []
  earlier = canonical(chars[..chars.size - 1], tables)
  at = landing(earlier, last, tables)
  earlier[..at] + [last] + earlier[at..]
}

// Where `c` stops as it moves back from the end.
pub spec fn landing(chars: [Char], c: Char, tables: Tables) -> Int {
  claim 0 <= result <= chars.size
  claim every i in result..chars.size { tables.class(chars[i]) > tables.class(c) > 0 }
  claim result == 0 or not tables.class(chars[result - 1]) > tables.class(c) > 0

  last = chars.last() else return 0
  if tables.class(last) > tables.class(c) > 0 {
    landing(chars[..chars.size - 1], c, tables)
  } else {
    chars.size
  }
}

// Sorts each run of marks that lies between two characters of class 0.
pub fn order_marks(edit chars: [Char], tables: Tables) {
  claim chars == canonical(old chars, tables)

  var start = 0
  for at in 0..chars.size {
    invariant chars[..start] == canonical((old chars)[..start], tables)
    invariant chars[start..] == (old chars)[start..]
    invariant start == 0 or tables.class((old chars)[start - 1]) == 0

    if tables.class(chars[at]) == 0 {
      sort_run(edit chars[start..at], tables)
      proof splits_at(old chars, start, at, tables)
      start = at + 1
    }
  }

  sort_run(edit chars[start..], tables)
  proof splits_at(old chars, start, chars.size, tables)
}

fn sort_run(edit run: [Char], tables: Tables) {
  proved require every c in run { tables.class(c) > 0 }
  claim run == canonical(old run, tables)

  run.sort_by(c => tables.class(c))
  proof is_stable_sort(old run, tables)
  proof stable_sorts_agree(
    run,
    canonical(old run, tables),
    old run,
    (a, b) => tables.class(a) < tables.class(b),
  )
}
