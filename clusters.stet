// Gathers characters into clusters, and writes each one out when the next begins. A cluster is a
// character that isn't a mark, with all the marks that follow it.

part proofs/clusters

import ./findings { Finding, Inspector }
import ./offsets { Boundary, Span }
import ./ordering { canonical, order_marks }
import ./tables { Tables, is_accent, is_mark }

// The next piece of the results. Join the pieces in order to get those of the whole text.
pub data Output {
  marked: Text = "",                // Everything, decomposed and with its marks in order.
  vowels: Text = "",                // The same without accents and joiners.
  bare: Text = "",                  // The same without any marks.
  boundaries: List<Boundary> = [],  // Where each cluster starts, and lastly where the text ends.
  findings: List<Finding> = [],     // In the order of the original.
}

// How far one text has got.
pub type Progress {
  pub readonly bytes_read: Int = 0,
  cluster_start: Boundary = Boundary {},
  // The cluster that's still open, decomposed but not yet sorted.
  pub readonly cluster: List<Char> = [],
  inspector: Inspector = Inspector.new(),
}

pub fn Progress.new() -> Progress { Progress {} }

// Of some decomposed characters, the first are `written` in order, and the rest are still `open`.
// They're divided at a character that no later mark can pass.
pub spec fn is_divided(all: [Char], written: [Char], open: [Char], tables: Tables) -> Bool {
  all.size == written.size + open.size
    and written == canonical(all[..written.size], tables)
    and open == all[written.size..]
    and (written.is_empty() or not open.is_empty() and tables.class(open[0]) == 0)
}

// Returns the clusters that this text completes.
pub fn Progress.read(edit self, text: Str, tables: Tables) -> Output {
  claim is_divided(
    old @cluster + tables.decomposed(text.char_list()),
    result.marked.char_list(),
    @cluster,
    tables,
  )

  var output = Output {}
  spec var done = List<Char>()
  for c in text.chars {
    invariant text.char_list() == done + _rest.char_list()
    invariant is_divided(
      old @cluster + tables.decomposed(done),
      output.marked.char_list(),
      @cluster,
      tables,
    )

    proof one_more_char(
      old @cluster + tables.decomposed(done),
      output.marked.char_list(),
      @cluster,
      tables.parts(c),
      tables,
    )
    prove old @cluster + tables.decomposed(done + [c])
      == old @cluster + tables.decomposed(done) + tables.parts(c)
    spec done = done + [c]

    if tables.expansion(c) is some(parts) {
      @add(parts, tables, edit output)
    } else {
      @add([c], tables, edit output)
    }

    @bytes_read += c.utf8_size()
  }

  output
}

// Returns the last cluster, and starts again.
pub fn Progress.finish(edit self, tables: Tables) -> Output {
  claim result.marked.char_list() == canonical(old @cluster, tables)
  claim identical(self, Progress.new())

  var output = Output {}
  @close_cluster(tables, edit output)
  self = Progress.new()
  output
}

// Adds the parts of one original character. They stay in one cluster, even if they're two letters,
// since no offset in the original lies between them.
fn Progress.add(edit self, parts: [Char], tables: Tables, edit output: Output) {
  // Marks at the very start of the text are a cluster by themselves.
  if @cluster.is_empty() or not is_mark(tables.role(parts[0])) {
    @close_cluster(tables, edit output)
  }

  @cluster.extend(parts)
  for c in parts { @inspector.inspect(c, tables.role(c), @bytes_read) }
}

// Writes the open cluster, if there is one, and the boundary that comes next.
fn Progress.close_cluster(edit self, tables: Tables, edit output: Output) {
  claim output.marked.char_list()
    == (old output).marked.char_list() + canonical(old @cluster, tables)
  claim @cluster.is_empty()

  order_marks(edit @cluster, tables)
  @cluster_start.marked += write(edit output.marked, @cluster)

  // Vowels that a joiner kept apart are sorted again, so that a search needn't know their order.
  @cluster.retain(c => not is_accent(tables.role(c)))
  order_marks(edit @cluster, tables)
  @cluster_start.vowels += write(edit output.vowels, @cluster)

  @cluster.retain(c => not is_mark(tables.role(c)))
  @cluster_start.bare += write(edit output.bare, @cluster)

  @inspector.report(Span { start: @cluster_start.original, end: @bytes_read }, edit output.findings)
  @cluster_start.original = @bytes_read
  output.boundaries.push(@cluster_start)
  @cluster.clear()
}

// Returns how many bytes it added.
fn write(edit text: Text, chars: [Char]) -> Int {
  claim text.char_list() == (old text).char_list() + chars

  size_before = text.size
  for c in chars { text.push_char(c) }
  text.size - size_before
}
