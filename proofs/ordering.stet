// Facts about the canonical order.

part of ordering

// No mark crosses a character of class 0, so the text on each side of one is ordered by itself.
pub proof fn splits(a: [Char], b: [Char], tables: Tables) {
  require a.is_empty()
    or b.is_empty()
    or tables.class(a[a.size - 1]) == 0
    or tables.class(b[0]) == 0
  claim canonical(a + b, tables) == canonical(a, tables) + canonical(b, tables)
  decreases b.size

  if b.last() is some(last) and not a.is_empty() {
    rest = b[..b.size - 1]
    splits(a, rest, tables)
    left = canonical(a, tables)
    right = canonical(rest, tables)
    class_zero_stays(rest, tables)
    at = landing(right, last, tables)
    prove landing(left + right, last, tables) == left.size + at
  }
}

proof fn class_zero_stays(chars: [Char], tables: Tables) {
  claim every i in 0..chars.size {
    if tables.class(chars[i]) == 0 { canonical(chars, tables)[i] == chars[i] }
  }

  decreases chars.size

  if not chars.is_empty() { class_zero_stays(chars[..chars.size - 1], tables) }
}

proof fn splits_at(chars: [Char], start: Int, end: Int, tables: Tables) {
  require 0 <= start <= end <= chars.size
  require start == 0
    or start == end
    or tables.class(chars[start - 1]) == 0
    or tables.class(chars[start]) == 0
  claim canonical(chars[..end], tables)
    == canonical(chars[..start], tables) + canonical(chars[start..end], tables)

  splits(chars[..start], chars[start..end], tables)
}

// The index that each character of the canonical order came from.
spec fn origins(chars: [Char], tables: Tables) -> [Int] {
  claim result.size == chars.size

  last = chars.last() else return []
  rest = chars[..chars.size - 1]
  at = landing(canonical(rest, tables), last, tables)
  origins(rest, tables)[..at] + [rest.size] + origins(rest, tables)[at..]
}

proof fn origins_are_right(chars: [Char], tables: Tables) {
  claim every i in 0..chars.size {
    0 <= origins(chars, tables)[i] < chars.size
      and canonical(chars, tables)[i] == chars[origins(chars, tables)[i]]
  }

  decreases chars.size

  if not chars.is_empty() { origins_are_right(chars[..chars.size - 1], tables) }
}

proof fn origin_is_used_once(chars: [Char], index: Int, tables: Tables) {
  claim origins(chars, tables).count_of(index) == if 0 <= index < chars.size { 1 } else { 0 }
  decreases chars.size

  if chars.last() is some(last) {
    rest = chars[..chars.size - 1]
    origin_is_used_once(rest, index, tables)
  }
}

proof fn ties_keep_origins(chars: [Char], i: Int, j: Int, tables: Tables) {
  require 0 <= i < j < chars.size
  claim origins(chars, tables)[i] < origins(chars, tables)[j]
    or tables.class(canonical(chars, tables)[i]) != tables.class(canonical(chars, tables)[j])
  decreases chars.size

  rest = chars[..chars.size - 1]
  at = landing(canonical(rest, tables), chars[chars.size - 1], tables)
  origins_are_right(rest, tables)
  if i != at and j != at {
    ties_keep_origins(rest, if i < at { i } else { i - 1 }, if j < at { j } else { j - 1 }, tables)
  }
}

pub spec fn is_in_order(chars: [Char], tables: Tables) -> Bool {
  every i in 1..chars.size { not tables.class(chars[i - 1]) > tables.class(chars[i]) > 0 }
}

// No mark comes out straight after one of a higher class.
pub proof fn comes_out_in_order(chars: [Char], tables: Tables) {
  claim is_in_order(canonical(chars, tables), tables)
  decreases chars.size

  if not chars.is_empty() { comes_out_in_order(chars[..chars.size - 1], tables) }
}

// On a run of marks, the canonical order is what any stable sort gives.
proof fn is_stable_sort(run: [Char], tables: Tables) {
  require every c in run { tables.class(c) > 0 }
  claim canonical(run, tables).sorted((a, b) => tables.class(a) < tables.class(b))
  claim keeps_ties(canonical(run, tables), run, (a, b) => tables.class(a) < tables.class(b))

  sorted = canonical(run, tables)
  from = origins(run, tables)
  origins_are_right(run, tables)
  comes_out_in_order(run, tables)

  prove every index in 0..run.size { from.count_of(index) == 1 } by {
    origin_is_used_once(run, index, tables)
  }

  prove every j in 0..run.size {
    every i in 0..j {
      from[i] < from[j] or tables.class(sorted[i]) != tables.class(sorted[j])
    }
  } by {
    ties_keep_origins(run, i, j, tables)
  }

  keeps_ties_by_indexes(sorted, run, from, (a, b) => tables.class(a) < tables.class(b))
}

// Ordering the marks a second time changes nothing.
pub proof fn is_idempotent(chars: [Char], tables: Tables) {
  claim canonical(canonical(chars, tables), tables) == canonical(chars, tables)

  comes_out_in_order(chars, tables)
  ordered_text_stays(canonical(chars, tables), tables)
}

proof fn ordered_text_stays(chars: [Char], tables: Tables) {
  require is_in_order(chars, tables)
  claim canonical(chars, tables) == chars
  decreases chars.size

  if not chars.is_empty() { ordered_text_stays(chars[..chars.size - 1], tables) }
}

// No character is lost or added.
pub proof fn loses_nothing(chars: [Char], c: Char, tables: Tables) {
  claim canonical(chars, tables).count_of(c) == chars.count_of(c)
  decreases chars.size

  if chars.last() is some(last) {
    rest = chars[..chars.size - 1]
    loses_nothing(rest, c, tables)
  }
}

// The characters of each class keep their order.
pub proof fn classes_keep_order(chars: [Char], class: u8, tables: Tables) {
  claim canonical(chars, tables).filter(c => tables.class(c) == class)
    == chars.filter(c => tables.class(c) == class)
  decreases chars.size

  if chars.last() is some(last) {
    rest = chars[..chars.size - 1]
    classes_keep_order(rest, class, tables)
    earlier = canonical(rest, tables)
    at = landing(earlier, last, tables)
    prove earlier == earlier[..at] + earlier[at..]
    if tables.class(last) == class { filter_none(earlier[at..], c => tables.class(c) == class) }
  }
}

// It makes no difference in which order two neighboring marks of different classes were typed.
pub proof fn neighbors_swap(before: [Char], a: Char, b: Char, after: [Char], tables: Tables) {
  require tables.class(a) > tables.class(b) > 0
  claim canonical(before + [a, b] + after, tables) == canonical(before + [b, a] + after, tables)

  sorted = canonical(before, tables)
  high = landing(sorted, a, tables)
  low = landing(sorted, b, tables)
  prove low <= high
  with_a = sorted[..high] + [a] + sorted[high..]
  with_b = sorted[..low] + [b] + sorted[low..]
  prove canonical(before + [b], tables) == with_b
  prove landing(with_a, b, tables) == low  // b lands in the same place with or without a.
  prove landing(with_b, a, tables) == high + 1
  prove canonical(before + [a] + [b], tables) == with_a[..low] + [b] + with_a[low..]
  goes_on_alike(before + [a] + [b], before + [b] + [a], after, tables)
}

proof fn goes_on_alike(a: [Char], b: [Char], more: [Char], tables: Tables) {
  require canonical(a, tables) == canonical(b, tables)
  claim canonical(a + more, tables) == canonical(b + more, tables)
  decreases more.size

  if not more.is_empty() { goes_on_alike(a, b, more[..more.size - 1], tables) }
}

proof fn moves_back(before: [Char], c: Char, passed: [Char], tables: Tables) {
  require every each in passed { tables.class(each) > tables.class(c) > 0 }
  claim canonical(before + [c] + passed, tables) == canonical(before + passed + [c], tables)
  decreases passed.size

  if passed.last() is some(last) {
    rest = passed[..passed.size - 1]
    moves_back(before, c, rest, tables)
    neighbors_swap(before + rest, last, c, [], tables)
  }
}

// If some characters are to be dropped and the rest sorted, sorting them first does no harm.
pub proof fn sorts_again(chars: [Char], keep: fn(Char) -> Bool, tables: Tables) {
  claim canonical(canonical(chars, tables).filter(keep), tables)
    == canonical(chars.filter(keep), tables)
  decreases chars.size

  if chars.last() is some(last) {
    rest = chars[..chars.size - 1]
    sorts_again(rest, keep, tables)
    earlier = canonical(rest, tables)
    at = landing(earlier, last, tables)
    before = earlier[..at].filter(keep)
    passed = earlier[at..].filter(keep)
    prove earlier == earlier[..at] + earlier[at..]
    if keep(last) {
      prove canonical(chars, tables).filter(keep) == before + [last] + passed
      moves_back(before, last, passed, tables)
      goes_on_alike(before + passed, rest.filter(keep), [last], tables)
    } else {
      prove canonical(chars, tables).filter(keep) == before + passed
    }
  }
}

// If only characters of class 0 are kept, it makes no difference whether the rest were sorted.
pub proof fn class_zero_is_unsorted(chars: [Char], keep: fn(Char) -> Bool, tables: Tables) {
  require every c: Char {
    if keep(c) { tables.class(c) == 0 }
  }

  claim canonical(chars, tables).filter(keep) == chars.filter(keep)

  sorts_again(chars, keep, tables)
  ordered_text_stays(chars.filter(keep), tables)
  ordered_text_stays(canonical(chars, tables).filter(keep), tables)
}
