// Widens each match of a search by as many whole clusters as fit in a margin.

import ./offsets { Span }
import ./search { Query, Scan }

export const max_margin = 1000

// How many bytes a wide range may take in on each side of its match.
pub type Margin = Int where 0 <= it <= max_margin

// A match's `range` is the same as without a margin. `wide` adds the whole clusters that fit in the
// margin on each side, so it never cuts a character, or parts a letter from its marks.
pub data WideMatch { range: Span, wide: Span }

// Where a match could start, and where its wide range then would.
data Opening { start: Int, wide_start: Int }

// How far the search of one sheet has got, with a margin.
pub type WideScan {
  pub readonly scan: Scan = Scan.new(),
  // Where the last cluster starts, and before that each one that starts within the margin of it.
  edges: Deque<Int> = Deque.of([0]),
  // One for each of the scan's `starts`. A run of gaps can make a match any length, so `edges` may
  // have moved on by the time that it ends.
  openings: List<Opening> = [],
  // The matches whose wide range may still grow. Until then it ends where they do.
  waiting: Deque<WideMatch> = Deque(),
}

pub fn WideScan.new() -> WideScan { WideScan {} }

// Returns the matches whose margin this text goes past.
pub fn WideScan.read(edit self, text: Str, margin: Margin, query: Query) -> List<WideMatch> {
  var given = List<WideMatch>()
  for c in text.chars {
    @hold(@scan.add(c, query))
    @follow_edges(margin)
    @follow_starts()

    // This is the first character to go past their margin, so its cluster is the first not to fit.
    while @waiting.first() is some(next) and @scan.bytes_read - next.range.end > margin {
      given.push(ending_at(next, @scan.cluster_start))
      @waiting.pop_front()
    }
  }

  given
}

// Returns the matches whose margin reaches the end of the sheet, and starts again.
pub fn WideScan.finish(edit self, query: Query) -> List<WideMatch> {
  end = @scan.bytes_read
  @hold(@scan.finish(query))
  given = @waiting.map(each => ending_at(each, end))
  self = WideScan.new()
  given
}

fn WideScan.hold(edit self, ranges: [Span]) {
  for range in ranges {
    opening = @openings.last_where(each => each.start == range.start)
      else panic("a match starts at one of the scan's starts")
    @waiting.push_back(WideMatch { range, wide: Span { ..range, start: opening.wide_start } })
  }
}

fn WideScan.follow_edges(edit self, margin: Margin) {
  start = @scan.cluster_start
  if @edges[@edges.size - 1] != start { @edges.push_back(start) }
  while start - @edges[0] > margin { @edges.pop_front() }
}

fn WideScan.follow_starts(edit self) {
  start = @scan.cluster_start
  if @scan.starts.last() == start and @openings.last()?.start != start {
    @openings.push(Opening { start, wide_start: @edges[0] })
  }

  if @scan.starts.first() is some(oldest) and @openings.first()?.start != oldest {
    @openings.retain(each => each.start >= oldest)
  }
}

fn ending_at(found: WideMatch, end: Int) -> WideMatch {
  WideMatch { ..found, wide: Span { ..found.wide, end } }
}
