// Widens each match of a search by as many whole clusters as fit in a margin.

part proofs/margins

import ./alphabet { Alphabet }
import ./matches { Range, found_in, found_so_far, is_between_clusters }
import ./offsets { Span }
import ./search { Query, Scan }
import ./utf8 { size_of }
import ./wide_ranges { are_settled, has_no_edge, is_wide_start, is_widest, ranges_of }

export const max_margin = 1000

// How many bytes a wide range may take in on each side of its match.
pub type Margin = Int where 0 <= it <= max_margin

// A match's `range` is the same as without a margin. `wide` adds the whole clusters that fit in the
// margin on each side, so it never cuts a character, or parts a letter from its marks.
pub data WideMatch { range: Span, wide: Span }

// Where a match could start, and where its wide range then would.
data Opening { start: Int, wide_start: Int }

// How far the search of one sheet has got, with a margin.
pub type WideScan {
  pub readonly margin: Margin,
  pub readonly scan: Scan = Scan.new(),
  // Where the last cluster starts, and before that each one that starts within the margin of it.
  edges: Deque<Int> = Deque.of([0]),
  // One for each of the scan's `starts`. A run of gaps can make a match any length, so `edges` may
  // have moved on by the time that it ends.
  openings: List<Opening> = [],
  // The matches whose wide range may still grow. Until then it ends where they do.
  waiting: Deque<WideMatch> = Deque(),
}

pub fn WideScan.new(margin: Margin) -> WideScan { WideScan { margin } }

// It has read its characters, and only holds the matches whose margin they haven't gone past.
pub spec fn WideScan.is_in_step(self, query: Query) -> Bool {
  @scan.is_in_step(query)
    and @has_edges(query.alphabet)
    and @has_openings(query.alphabet)
    and @holds_from(@scan.bytes_read - @margin, query.alphabet)
    and @given(query) + ranges_of(@waiting.items()) == found_so_far(@scan.chars, query)
}

// The matches that it has returned: all that its scan has found, but for those that are waiting.
pub spec fn WideScan.given(self, query: Query) -> [Range] {
  found = found_so_far(@scan.chars, query)
  found[..max(found.size - @waiting.size, 0)]
}

// Returns the matches whose margin this text goes past.
pub fn WideScan.read(edit self, text: Str, query: Query) -> List<WideMatch> {
  proved require @is_in_step(query)
  claim @is_in_step(query) and @margin == old @margin
  claim @scan.chars == old @scan.chars + text.char_list()
  claim @scan.bytes_read == old @scan.bytes_read + text.size
  claim (old self).given(query) + ranges_of(result) == @given(query)
  claim are_settled(result, @margin, @scan.chars, query.alphabet)

  var found = List<WideMatch>()
  for c in text.chars {
    invariant @scan.chars + _rest.char_list() == old @scan.chars + text.char_list()
    invariant @scan.bytes_read == old @scan.bytes_read + text.size - _rest.size
    invariant (old self).given(query) + ranges_of(found) == @given(query)

    proof wide_ranges.stay_widest(found, @margin, @scan.chars, [c], query.alphabet)
    found += @add(c, query)
  }

  found
}

// Returns the matches whose margin reaches the end of the sheet, and starts again.
pub fn WideScan.finish(edit self, query: Query) -> List<WideMatch> {
  spec sheet = old @scan.chars
  proved require @is_in_step(query)
  claim (old self).given(query) + ranges_of(result) == found_in(sheet, query)
  claim every each in result { is_widest(each, @margin, sheet, query.alphabet) }
  claim identical(self, WideScan.new(old @margin))

  proof wide_ranges.last_edges(sheet, query.alphabet)
  proof search.starts_rise(@scan, query)
  end = @scan.bytes_read
  @hold(@scan.finish(query))
  found = @waiting.map(each => ending_at(each, end))
  self = WideScan.new(@margin)
  found
}

// Returns the matches whose margin this character goes past.
fn WideScan.add(edit self, c: Char, query: Query) -> List<WideMatch> {
  proved require @is_in_step(query)
  claim @is_in_step(query) and @margin == old @margin and @scan.chars == old @scan.chars + [c]
  claim @scan.bytes_read == old @scan.bytes_read + c.utf8_size()
  claim (old self).given(query) + ranges_of(result) == @given(query)
  claim are_settled(result, @margin, @scan.chars, query.alphabet)

  spec alphabet = query.alphabet
  proof wide_ranges.last_edges(@scan.chars, alphabet)
  proof wide_ranges.last_edges(@scan.chars + [c], alphabet)
  proof wide_ranges.edges_stay(@scan.chars, [c], alphabet)
  proof matches.next_char(@scan.chars, c, alphabet)
  proof search.starts_rise(@scan, query)
  @hold(@scan.add(c, query))
  proof search.starts_rise(@scan, query)
  @follow_edges(proof_only(alphabet))
  @follow_starts(proof_only(alphabet))
  @release(proof_only(alphabet))
}

// Queues new matches, each with the start of its wide range.
fn WideScan.hold(edit self, ranges: [Span]) {
  proved require every range in ranges { has_opening(@openings, range.start) }
  claim identical(self, WideScan { ..old self, waiting: @waiting })
  claim has_added(@waiting.items(), (old @waiting).items(), ranges, @openings)

  for range in ranges {
    opening = @openings.last_where(each => each.start == range.start)
      else panic("a match starts at one of the scan's starts")
    @waiting.push_back(WideMatch { range, wide: Span { ..range, start: opening.wide_start } })
  }
}

// Adds the last cluster's start if it's new, and drops the edges that are beyond its margin.
fn WideScan.follow_edges(edit self, alphabet: ProofOnly<Alphabet>) {
  spec last = (old @edges).items().last() else 0
  proved require last <= @scan.cluster_start
  proved require are_edges_before(@edges.items(), last, @margin, @scan.chars, alphabet)
  proved require is_between_clusters(@scan.cluster_start, @scan.chars, alphabet)
  proved require has_no_edge(last + 1, @scan.cluster_start, @scan.chars, alphabet)
  claim identical(self, WideScan { ..old self, edges: @edges }) and @has_edges(alphabet)

  start = @scan.cluster_start
  if @edges[@edges.size - 1] != start { @edges.push_back(start) }
  while start - @edges[0] > @margin {
    invariant @edges.size > 0 and @edges.items()[@edges.size - 1] == start
    invariant are_neighbors(@edges.items(), start, @scan.chars, alphabet)
    invariant has_no_edge(start - @margin, @edges.items()[0], @scan.chars, alphabet)
    decreases @edges.size

    @edges.pop_front()
  }
}

// Adds an opening once the last cluster has a token, and drops those that the scan has dropped.
fn WideScan.follow_starts(edit self, alphabet: ProofOnly<Alphabet>) {
  proved require @has_edges(alphabet)
  proved require are_openings(@openings, @scan.cluster_start, @margin, @scan.chars, alphabet)
  proved require every start in @scan.starts {
    start >= @scan.starts[0]
      and (has_opening(@openings, start)
        or start == @scan.cluster_start == @scan.starts[@scan.starts.size - 1])
  }

  claim identical(self, WideScan { ..old self, openings: @openings }) and @has_openings(alphabet)

  start = @scan.cluster_start
  if @scan.starts.last() == start and @openings.last()?.start != start {
    @openings.push(Opening { start, wide_start: @edges[0] })
  }

  if @scan.starts.first() is some(oldest) and @openings.first()?.start != oldest {
    @openings.retain(each => each.start >= oldest)
  }
}

// Returns the matches whose margin the last character has gone past. It's the first to do so, so
// its cluster is the first that doesn't fit.
fn WideScan.release(edit self, alphabet: ProofOnly<Alphabet>) -> List<WideMatch> {
  proved require @holds_from(@scan.cluster_start - @margin, alphabet)
  proved require @scan.bytes_read == size_of(@scan.chars)
  proved require is_between_clusters(@scan.cluster_start, @scan.chars, alphabet)
  proved require has_no_edge(@scan.cluster_start + 1, @scan.bytes_read, @scan.chars, alphabet)
  claim identical(self, WideScan { ..old self, waiting: @waiting })
  claim @holds_from(@scan.bytes_read - @margin, alphabet)
  claim ranges_of(result) + ranges_of(@waiting.items()) == ranges_of((old @waiting).items())
  claim are_settled(result, @margin, @scan.chars, alphabet)

  var found = List<WideMatch>()
  while @waiting.first() is some(next) and @scan.bytes_read - next.range.end > @margin {
    invariant @holds_from(@scan.cluster_start - @margin, alphabet)
    decreases @waiting.size

    found.push(ending_at(next, @scan.cluster_start))
    @waiting.pop_front()
  }

  found
}

fn ending_at(found: WideMatch, end: Int) -> WideMatch {
  WideMatch { ..found, wide: Span { ..found.wide, end } }
}
