// Sorts marks by their combining class, as Unicode's canonical ordering does.

import ./tables { Tables }

// Sorts each run of marks that lies between two characters of class 0.
pub fn order_marks(edit chars: [Char], tables: Tables) {
  var start = 0
  for at in 0..chars.size {
    if tables.class(chars[at]) == 0 {
      sort_run(edit chars[start..at], tables)
      start = at + 1
    }
  }

  sort_run(edit chars[start..], tables)
}

fn sort_run(edit run: [Char], tables: Tables) { run.sort_by(c => tables.class(c)) }
