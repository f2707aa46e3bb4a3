// Gathers characters into clusters, and writes each one out when the next begins. A cluster is a
// character that isn't a mark, with all the marks that follow it.

part proofs/clusters

import ./findings { Finding, Inspector }
import ./offsets { Boundary, Span, advanced }
import ./ordering { canonical, order_marks }
import ./tables { Tables, is_accent, is_mark }

// The next piece of the results. Join the pieces in order to get those of the whole text.
pub data Output {
  marked: Text = "",                // Everything, decomposed and with its marks in order.
  vowels: Text = "",                // The same without accents and joiners.
  bare: Text = "",                  // The same without any marks.
  boundaries: List<Boundary> = [],  // Where each cluster starts, and lastly where the text ends.
  findings: List<Finding> = [],     // In the order of the original.
}

// How far one text has got.
pub type Progress {
  pub readonly bytes_read: Int = 0,
  cluster_start: Boundary = Boundary {},
  // The cluster that's still open, decomposed but not yet sorted.
  pub readonly cluster: List<Char> = [],
  inspector: Inspector = Inspector.new(),
}
  claim @bytes_read > 0 or @bytes_read == 0 and @cluster.is_empty()

pub fn Progress.new() -> Progress { Progress {} }

// Of some decomposed characters, the first are `written` in order, and the rest are still `open`.
// They're divided at a character that no later mark can pass.
pub spec fn is_divided(all: [Char], written: [Char], open: [Char], tables: Tables) -> Bool {
  all.size == written.size + open.size
    and written == canonical(all[..written.size], tables)
    and open == all[written.size..]
    and (written.is_empty() or not open.is_empty() and tables.class(open[0]) == 0)
}

// Where the clusters start, in characters whose first is at this offset in the original. One starts
// at each character that doesn't begin with a mark, and at the start of the whole text.
pub spec fn cluster_starts(chars: [Char], offset: Int, tables: Tables) -> [Int] {
  last = chars.last() else return []
  earlier = chars[..chars.size - 1]
  at = offset + earlier.sum(c => c.utf8_size())
  starts_here = at == 0 or not is_mark(tables.role(tables.parts(last)[0]))
  cluster_starts(earlier, offset, tables) + if starts_here { [at] } else { [] }
}

// Returns the clusters that this text completes.
pub fn Progress.read(edit self, text: Str, tables: Tables) -> Output {
  claim is_divided(
    old @cluster + tables.decomposed(text.char_list()),
    result.marked.char_list(),
    @cluster,
    tables,
  )
  claim result.boundaries.map(each => each.original)
    == cluster_starts(text.char_list(), old @bytes_read, tables)
  claim @bytes_read == old @bytes_read + text.size

  var output = Output {}
  spec var done = List<Char>()
  for c in text.chars {
    invariant text.char_list() == done + _rest.char_list()
    invariant @bytes_read == old @bytes_read + done.sum(each => each.utf8_size())
    invariant @bytes_read == old @bytes_read + text.size - _rest.size
    invariant output.boundaries.map(each => each.original)
      == cluster_starts(done, old @bytes_read, tables)
    invariant is_divided(
      old @cluster + tables.decomposed(done),
      output.marked.char_list(),
      @cluster,
      tables,
    )

    proof one_more_char(
      old @cluster + tables.decomposed(done),
      output.marked.char_list(),
      @cluster,
      tables.parts(c),
      tables,
    )
    prove old @cluster + tables.decomposed(done + [c])
      == old @cluster + tables.decomposed(done) + tables.parts(c)
    spec done = done + [c]

    if tables.expansion(c) is some(parts) {
      @add(parts, c.utf8_size(), tables, edit output)
    } else {
      @add([c], c.utf8_size(), tables, edit output)
    }
  }

  output
}

// Returns the last cluster, and starts again.
pub fn Progress.finish(edit self, tables: Tables) -> Output {
  claim result.marked.char_list() == canonical(old @cluster, tables)
  claim result.boundaries.map(each => each.original) == [old @bytes_read]
  claim identical(self, Progress.new())

  var output = Output {}
  @close_cluster(tables, edit output)
  self = Progress.new()
  output
}

// Adds the parts of one original character. They stay in one cluster, even if they're two letters,
// since no offset in the original lies between them.
fn Progress.add(
  edit self,
  parts: [Char],
  original_size: Size,
  tables: Tables,
  edit output: Output,
) {
  proved require not parts.is_empty(), original_size > 0

  // Marks at the very start of the text are a cluster by themselves.
  if @bytes_read == 0 or not is_mark(tables.role(parts[0])) { @close_cluster(tables, edit output) }

  for c in parts { @inspector.inspect(c, tables.role(c), @bytes_read) }
  @cluster.extend(parts)
  @bytes_read = advanced(@bytes_read, original_size)
}

// Writes the open cluster, if there is one, and the boundary that comes next.
fn Progress.close_cluster(edit self, tables: Tables, edit output: Output) {
  claim output.marked.char_list()
    == (old output).marked.char_list() + canonical(old @cluster, tables)
  claim @cluster.is_empty() and @bytes_read == old @bytes_read
  claim output.boundaries == old output.boundaries + [@cluster_start]
  claim @cluster_start.original == @bytes_read

  order_marks(edit @cluster, tables)
  write(edit output.marked, edit @cluster_start.marked, @cluster)

  // Vowels that a joiner kept apart are sorted again, so that a search needn't know their order.
  @cluster.retain(c => not is_accent(tables.role(c)))
  order_marks(edit @cluster, tables)
  write(edit output.vowels, edit @cluster_start.vowels, @cluster)

  @cluster.retain(c => not is_mark(tables.role(c)))
  write(edit output.bare, edit @cluster_start.bare, @cluster)

  @inspector.report(Span { start: @cluster_start.original, end: @bytes_read }, edit output.findings)
  @cluster_start.original = @bytes_read
  output.boundaries.push(@cluster_start)
  @cluster.clear()
}

// Appends to a piece of one version, and moves that version's offset along.
fn write(edit text: Text, edit offset: Int, chars: [Char]) {
  claim text.char_list() == (old text).char_list() + chars

  size_before = text.size
  for c in chars { text.push_char(c) }
  offset = advanced(offset, text.size - size_before)
}
