// Looks for words among the last few tokens of a sheet, each time that a cluster ends.

part proofs/search

import ./alphabet { Alphabet }
import ./matches {
  Range, Unit, as_ranges, as_units, cluster_of, fits_at, found_among, found_in, found_so_far,
  range_at, settled_in, units_in,
}
import ./offsets { Span, advanced }
import ./tables { is_mark }
import ./tokens { Token, add_parts, is_inside_number, is_letter_at }
import ./utf8 { size_of }
import ./versions { ended }

// A `whole` match has no letter just before or after it, and doesn't begin or end between two
// digits.
pub type Scope = anywhere | whole

// What to look for.
pub data Query { alphabet: Alphabet, words: List<Token>, scope: Scope }
  where not words.is_empty() and words[words.size - 1].base is not :gap

// How far the search of one sheet has got.
pub type Scan {
  // All that's been read, which is only kept in proofs.
  pub readonly chars: ProofOnly<List<Char>> = proof_only([]),
  pub readonly bytes_read: Int = 0,
  pub readonly cluster_start: Int = 0,
  recent: List<Token> = [],             // The sheet's last tokens.
  pub readonly starts: List<Int> = [],  // Where the cluster of each of those starts.
  settled: Size = 0,                    // How many of them are in clusters that have ended.
}

pub fn Scan.new() -> Scan { Scan {} }

// It has read its characters, and has given the matches that end before their last cluster. From
// before that cluster, it keeps at most twice as many tokens as the words have.
pub spec fn Scan.is_in_step(self, query: Query) -> Bool {
  @mirrors_the_end(query)
    and @bytes_read == size_of(@chars)
    and @cluster_start == size_of(ended(@chars, query.alphabet.tables))
    and @dropped(query) + @settled == settled_in(@chars, query.alphabet)
    and @settled <= 2 * query.words.size
}

// Returns the matches whose last cluster this text ends.
pub fn Scan.read(edit self, text: Str, query: Query) -> List<Span> {
  proved require @is_in_step(query)
  claim @is_in_step(query) and @chars == old @chars + text.char_list()
  claim @bytes_read == old @bytes_read + text.size
  claim found_so_far(old @chars, query) + as_ranges(result) == found_so_far(@chars, query)

  var found = List<Span>()
  for c in text.chars {
    // The scan has caught up with the characters that are done.
    invariant @is_in_step(query) and @chars + _rest.char_list() == old @chars + text.char_list()
    invariant @bytes_read == old @bytes_read + text.size - _rest.size
    invariant found_so_far(old @chars, query) + as_ranges(found) == found_so_far(@chars, query)

    found += @add(c, query)
  }

  found
}

// Returns the matches that end in the last cluster, and starts again.
pub fn Scan.finish(edit self, query: Query) -> List<Span> {
  proved require @is_in_step(query)
  claim found_so_far(old @chars, query) + as_ranges(result) == found_in(old @chars, query)
  claim every span in result {
    (old @starts).has(span.start) and span.end == old @bytes_read
  }

  claim identical(self, Scan.new())

  proof matches.last_cluster_ends(@chars, query.alphabet)
  found = @matches_in_cluster(@recent.size, @bytes_read, query)
  self = Scan.new()
  found
}

// Returns the matches whose last cluster this character ends.
pub fn Scan.add(edit self, c: Char, query: Query) -> List<Span> {
  proved require @is_in_step(query)
  claim @is_in_step(query) and @chars == old @chars + [c]
  claim @bytes_read == old @bytes_read + c.utf8_size()
  claim found_so_far(old @chars, query) + as_ranges(result) == found_so_far(@chars, query)
  claim every span in result {
    (old @starts).has(span.start) and span.end == old @bytes_read
  }

  claim result.is_empty() or @cluster_start == old @bytes_read
  claim every start in @starts { (old @starts).has(start) or start == @cluster_start }

  proof matches.next_char(@chars, c, query.alphabet)
  proof matches.settled_matches_stay(@chars, c, settled_in(@chars, query.alphabet), query)
  proof matches.last_cluster_ends(@chars, query.alphabet)
  parts = query.alphabet.tables.expansion(c) else [c]
  starts_cluster = not is_mark(query.alphabet.tables.role(parts[0]))
  if starts_cluster { @cluster_start = @bytes_read }

  // The new tokens go in first, since a whole match depends on what comes after it.
  count = @recent.size
  @append(c, parts, query)
  if not starts_cluster { return [] }

  found = @matches_in_cluster(count, @cluster_start, query)
  @settle(count, query)
  found
}

fn Scan.append(edit self, original: Char, parts: [Char], query: Query) {
  proved require @mirrors_the_end(query), parts == query.alphabet.tables.parts(original)
  proved require @cluster_start == size_of(ended(@chars + [original], query.alphabet.tables))
  claim @mirrors_the_end(query) and @dropped(query) == (old self).dropped(query)
  claim @chars == old @chars + [original] and @bytes_read == old @bytes_read + original.utf8_size()
  claim @settled == old @settled
    and @cluster_start == old @cluster_start
    and @recent.size >= old @recent.size
  claim (old @starts).is_prefix_of(@starts)
  claim every at in old @starts.size..@starts.size { @starts[at] == @cluster_start }

  spec units = units_in(@chars, query.alphabet)
  spec dropped = @dropped(query)
  proof matches.next_char(@chars, original, query.alphabet)
  proof matches.one_more_char(@chars, original, query.alphabet)
  proof matches.extends_the_end(units[..dropped], units[dropped..], parts, query.alphabet)
  add_parts(edit @recent, parts, query.alphabet)
  @starts.grow_to(@recent.size, @cluster_start)
  @bytes_read = advanced(@bytes_read, original.utf8_size())
  @chars = proof_only(@chars + [original])
}

// Returns the matches that end in the cluster that has just ended. That's at the offset `end`, and
// its tokens stop at `count`.
fn Scan.matches_in_cluster(self, count: Size, end: Int, query: Query) -> List<Span> {
  spec dropped = @dropped(query)
  proved require @mirrors_the_end(query), @settled <= count <= @recent.size
  proved require matches.end_at(@chars, dropped + @settled, dropped + count, end, query.alphabet)
  claim found_among(@chars, dropped + @settled, query) + as_ranges(result)
    == found_among(@chars, dropped + count, query)
  claim every span in result { @starts[..count].has(span.start) and span.end == end }

  spec earlier = found_among(@chars, dropped + @settled, query)
  proof matches.ends_no_later(@chars, dropped + @settled, query)
  var found = List<Span>()
  for last in @settled..count {
    invariant earlier + as_ranges(found) == found_among(@chars, dropped + last, query)
    invariant every span in found { @starts[..count].has(span.start) and span.end == end }

    first = last + 1 - query.words.size
    proof fits_in_the_end(units_in(@chars, query.alphabet), dropped, first, query)
    if first >= 0 and query.matches_at(@recent, first) {
      // Both halves of a ligature may match, and then they have the same range.
      span = Span { start: @starts[first], end }
      prove range_at(@chars, dropped + first, query) == Range { start: span.start, end }
      if found.last() != span { found.push(span) }
    }
  }

  found
}

// Settles the first `count` tokens, and drops those that no later match can include or follow. It
// waits until there are more to drop than to move, so that long words don't make it slow.
fn Scan.settle(edit self, count: Size, query: Query) {
  proved require @mirrors_the_end(query), @settled <= count <= @recent.size
  claim @mirrors_the_end(query) and @settled <= 2 * query.words.size
  claim @dropped(query) + @settled == (old self).dropped(query) + count
  claim @chars == old @chars
    and @bytes_read == old @bytes_read
    and @cluster_start == old @cluster_start
  claim every start in @starts { (old @starts).has(start) }

  @settled = count
  unneeded = count - query.words.size
  if unneeded > query.words.size {
    @recent.remove_range(0, unneeded)
    @starts.remove_range(0, unneeded)
    @settled = query.words.size
  }
}

fn Query.matches_at(self, tokens: [Token], first: Size) -> Bool {
  proved require first + @words.size <= tokens.size
  claim result == fits_at(as_units(tokens), first, self)

  for at, wanted in @words {
    invariant every i in 0..at { as_units(tokens)[first + i].covers(as_units(@words)[i]) }

    if not tokens[first + at].satisfies(wanted) { return false }
  }

  end = first + @words.size
  match @scope {
    :anywhere => true
    :whole => {
      not is_letter_at(tokens, first - 1)
        and not is_letter_at(tokens, end)
        and not is_inside_number(tokens, first)
        and not is_inside_number(tokens, end)
    }
  }
}
