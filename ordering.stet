// Sorts marks by their combining class, as Unicode's canonical ordering does.

part proofs/ordering

import ./tables { Tables }
import ./versions { canonical, landing }

// Sorts each run of marks that lies between two characters of class 0.
pub fn order_marks(edit chars: [Char], tables: Tables) {
  claim chars == canonical(old chars, tables)

  var start = 0
  for at in 0..chars.size {
    invariant chars[..start] == canonical((old chars)[..start], tables)
    invariant chars[start..] == (old chars)[start..]
    invariant start == 0 or tables.class((old chars)[start - 1]) == 0

    if tables.class(chars[at]) == 0 {
      sort_run(edit chars[start..at], tables)
      proof splits_at(old chars, start, at, tables)
      start = at + 1
    }
  }

  sort_run(edit chars[start..], tables)
  proof splits_at(old chars, start, chars.size, tables)
}

fn sort_run(edit run: [Char], tables: Tables) {
  proved require every c in run { tables.class(c) > 0 }
  claim run == canonical(old run, tables)

  run.sort_by(c => tables.class(c))
  proof is_stable_sort(old run, tables)
  proof stable_sorts_agree(
    run,
    canonical(old run, tables),
    old run,
    (a, b) => tables.class(a) < tables.class(b),
  )
}
