// Says what a match's wide range is in a whole sheet, with no thought of chunks. Only claims use
// this.

part proofs/wide_ranges

import ./alphabet { Alphabet }
import ./margins { WideMatch }
import ./matches { Range, is_between_clusters }
import ./utf8 { chars_of, size_of }
import ./versions { ended }

// The matches without their wide ranges.
pub spec fn ranges_of(found: [WideMatch]) -> [Range] {
  found.map(each => Range { start: each.range.start, end: each.range.end })
}

// On each side, it takes all the whole clusters that fit in the margin.
pub spec fn is_widest(found: WideMatch, margin: Int, sheet: [Char], alphabet: Alphabet) -> Bool {
  is_wide_start(found.wide.start, found.range.start, margin, sheet, alphabet)
    and is_wide_end(found.wide.end, found.range.end, margin, sheet, alphabet)
}

pub spec fn is_wide_start(
  wide: Int,
  start: Int,
  margin: Int,
  sheet: [Char],
  alphabet: Alphabet,
) -> Bool {
  start - margin <= wide <= start
    and is_between_clusters(wide, sheet, alphabet)
    and has_no_edge(start - margin, wide, sheet, alphabet)
}

pub spec fn is_wide_end(
  wide: Int,
  end: Int,
  margin: Int,
  sheet: [Char],
  alphabet: Alphabet,
) -> Bool {
  end <= wide <= end + margin
    and is_between_clusters(wide, sheet, alphabet)
    and has_no_edge(wide + 1, end + margin + 1, sheet, alphabet)
}

// No cluster starts or ends at an offset from `from` up to, but not including, `to`.
pub spec fn has_no_edge(from: Int, to: Int, sheet: [Char], alphabet: Alphabet) -> Bool {
  every offset in from..to { not is_between_clusters(offset, sheet, alphabet) }
}

// Their wide ranges are right, and the sheet has gone past their margins.
pub spec fn are_settled(
  found: [WideMatch],
  margin: Int,
  sheet: [Char],
  alphabet: Alphabet,
) -> Bool {
  every each in found {
    is_widest(each, margin, sheet, alphabet)
      and each.range.start <= each.range.end
      and each.range.end + margin < size_of(sheet)
  }
}
