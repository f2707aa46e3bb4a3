// Looks for words among the last few tokens of a sheet, each time that a cluster ends.

import ./alphabet { Alphabet }
import ./offsets { Span, advanced }
import ./tables { is_mark }
import ./tokens { Token, add_parts, is_letter_at }

// A `whole` match has no letter just before or after it.
pub type Scope = anywhere | whole

// What to look for.
pub data Query { alphabet: Alphabet, words: List<Token>, scope: Scope }

// How far the search of one sheet has got.
pub type Scan {
  pub readonly bytes_read: Int = 0,
  cluster_start: Int = 0,
  recent: List<Token> = [],  // The sheet's last tokens.
  starts: List<Int> = [],    // Where the cluster of each of those starts.
  settled: Size = 0,         // How many of them are in clusters that have ended.
}

pub fn Scan.new() -> Scan { Scan {} }

// Returns the matches whose last cluster this text ends.
pub fn Scan.read(edit self, text: Str, query: Query) -> List<Span> {
  var found = List<Span>()
  for c in text.chars { @add(c, query, edit found) }

  found
}

// Returns the matches that end in the last cluster, and starts again.
pub fn Scan.finish(edit self, query: Query) -> List<Span> {
  var found = List<Span>()
  @report(@recent.size, query, edit found)
  self = Scan.new()
  found
}

fn Scan.add(edit self, c: Char, query: Query, edit found: List<Span>) {
  parts = query.alphabet.tables.expansion(c) else [c]

  // The new tokens go in first, since a whole match depends on what comes after it.
  count = @recent.size
  add_parts(edit @recent, parts, query.alphabet)
  if not is_mark(query.alphabet.tables.role(parts[0])) {
    @report(count, query, edit found)
    @settled = count
    @cluster_start = @bytes_read
  }

  @starts.grow_to(@recent.size, @cluster_start)
  @bytes_read = advanced(@bytes_read, c.utf8_size())
  @forget(query)
}

// Adds the matches that end in the open cluster, whose tokens stop at `count`.
fn Scan.report(self, count: Size, query: Query, edit found: List<Span>) {
  for last in @settled..count {
    first = last + 1 - query.words.size
    if first >= 0 and query.matches_at(@recent, first) {
      // Both halves of a ligature may match, and then they have the same range.
      span = Span { start: @starts[first], end: @bytes_read }
      if found.last() != span { found.push(span) }
    }
  }
}

// Drops the tokens that no later match can include or follow. It waits until there are more of
// those than it has to move, so that long words don't make it slow.
fn Scan.forget(edit self, query: Query) {
  unneeded = @settled - query.words.size
  if unneeded > query.words.size {
    @recent.remove_range(0, unneeded)
    @starts.remove_range(0, unneeded)
    @settled = query.words.size
  }
}

fn Query.matches_at(self, tokens: [Token], first: Size) -> Bool {
  for at, wanted in @words {
    if not tokens[first + at].satisfies(wanted) { return false }
  }

  match @scope {
    :anywhere => true
    :whole => not is_letter_at(tokens, first - 1) and not is_letter_at(tokens, first + @words.size)
  }
}
