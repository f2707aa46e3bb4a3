// Gathers characters into clusters, and writes each one out when the next begins. A cluster is a
// character that isn't a mark, with all the marks that follow it.

part proofs/clusters

import ./findings { Finding, Inspector }
import ./mistakes { findings_in, listed, mistakes_from, placed }
import ./offsets { Boundary, Span, Version, advanced }
import ./ordering { order_marks }
import ./tables { Tables, is_accent, is_mark }
import ./utf8 { size_of }
import ./versions { cluster_starts, comes_after, ended, is_edge, lie_at, version_of }

// The next piece of the results. Join the pieces in order to get those of the whole text. Offsets
// count from the start of that text, and not of the piece.
pub data Output {
  marked: Text = "",                // Everything, decomposed and with its marks in order.
  vowels: Text = "",                // The same without accents and joiners.
  bare: Text = "",                  // The same without any marks.
  boundaries: List<Boundary> = [],  // Where each cluster starts, and lastly where the text ends.
  findings: List<Finding> = [],     // In the order of the original.
}

// How far one text has got.
pub type Progress {
  // All that's been read, which is only kept in proofs.
  pub readonly chars: ProofOnly<List<Char>> = proof_only([]),
  pub readonly bytes_read: Int = 0,
  cluster_start: Boundary = Boundary {},
  // The cluster that's still open, decomposed but not yet sorted.
  cluster: List<Char> = [],
  inspector: Inspector = Inspector.new(),
}
  claim @bytes_read == size_of(@chars) and @bytes_read >= @chars.size

pub fn Progress.new() -> Progress { Progress {} }

// It has read its characters, and has written all but their last cluster.
pub spec fn Progress.is_in_step(self, tables: Tables) -> Bool {
  @cluster == tables.decomposed(@chars[ended(@chars, tables).size..])
    and comes_after(@cluster_start, ended(@chars, tables), tables)
    and @inspector.has_seen(tables.decomposed(@chars), tables)
    and @inspector.mistakes() == mistakes_from(@chars, ended(@chars, tables).size, tables)
}

// This piece takes the versions and findings of the text `before` to those of `after`.
pub spec fn Output.extends(self, before: [Char], after: [Char], tables: Tables) -> Bool {
  version_of(before, :marked, tables) + @marked.char_list() == version_of(after, :marked, tables)
    and version_of(before, :vowels, tables) + @vowels.char_list()
      == version_of(after, :vowels, tables)
    and version_of(before, :bare, tables) + @bare.char_list() == version_of(after, :bare, tables)
    and findings_in(before, tables) + listed(@findings) == findings_in(after, tables)
}

// Returns the clusters that this text completes.
pub fn Progress.read(edit self, text: Str, tables: Tables) -> Output {
  proved require @is_in_step(tables)
  claim @is_in_step(tables) and @chars == old @chars + text.char_list()
  claim @bytes_read == old @bytes_read + text.size
  claim result.extends(ended(old @chars, tables), ended(@chars, tables), tables)
  claim lie_at(result.boundaries, cluster_starts(@chars, (old @chars).size, tables), @chars, tables)

  var output = Output {}
  for c in text.chars {
    invariant @is_in_step(tables) and @chars + _rest.char_list() == old @chars + text.char_list()
    invariant @bytes_read == old @bytes_read + text.size - _rest.size
    invariant (old @chars).is_prefix_of(@chars)
    invariant output.extends(ended(old @chars, tables), ended(@chars, tables), tables)
    invariant lie_at(
      output.boundaries,
      cluster_starts(@chars, (old @chars).size, tables),
      @chars,
      tables,
    )

    proof last_cluster_joins(@chars, tables)
    spec before = @chars
    spec emitted = output.boundaries
    if tables.expansion(c) is some(parts) {
      @add(c, parts, tables, edit output)
    } else {
      @add(c, [c], tables, edit output)
    }

    proof versions.boundaries_join(
      emitted,
      output.boundaries[emitted.size..],
      (old @chars).size,
      before,
      @chars,
      tables,
    )
    prove output.boundaries == emitted + output.boundaries[emitted.size..]
  }

  output
}

// Returns the last cluster, and starts again.
pub fn Progress.finish(edit self, tables: Tables) -> Output {
  proved require @is_in_step(tables)
  claim result.extends(ended(old @chars, tables), old @chars, tables)
  claim lie_at(result.boundaries, [(old @chars).size], old @chars, tables)
  claim identical(self, Progress.new())

  proof last_cluster_joins(@chars, tables)
  var output = Output {}
  @close_cluster(tables, edit output)
  self = Progress.new()
  output
}

// Adds the parts of one original character. They stay in one cluster, even if they're two letters,
// since no offset in the original lies between them.
fn Progress.add(edit self, original: Char, parts: [Char], tables: Tables, edit output: Output) {
  proved require @is_in_step(tables), parts == tables.parts(original)
  claim @is_in_step(tables) and @chars == old @chars + [original]
  claim if is_edge(@chars, (old @chars).size, tables) {
    ended(@chars, tables) == old @chars and output.has_written(old output, old @chars, tables)
  } else {
    ended(@chars, tables) == ended(old @chars, tables) and identical(output, old output)
  }

  claim (old output).boundaries.is_prefix_of(output.boundaries)
  claim lie_at(
    output.boundaries[(old output).boundaries.size..],
    cluster_starts(@chars, (old @chars).size, tables),
    @chars,
    tables,
  )

  prove ended(@chars + [original], tables)
    == if is_edge(@chars + [original], @chars.size, tables) {
      @chars
    } else {
      ended(@chars, tables)
    }

  // Marks at the very start of the text are a cluster by themselves.
  if @bytes_read == 0 or not is_mark(tables.role(parts[0])) { @close_cluster(tables, edit output) }

  @inspector.inspect(parts, @bytes_read, proof_only(tables.decomposed(@chars)), tables)
  @cluster.extend(parts)
  @bytes_read = advanced(@bytes_read, original.utf8_size())
  @chars = proof_only(@chars + [original])
}

// Writes the open cluster, if there is one, and the boundary that comes next.
fn Progress.close_cluster(edit self, tables: Tables, edit output: Output) {
  proved require @is_in_step(tables)
  claim output.has_written(old output, @chars, tables)
  claim @cluster.is_empty() and @bytes_read == old @bytes_read and @chars == old @chars
  claim output.boundaries == old output.boundaries + [@cluster_start]
  claim comes_after(@cluster_start, @chars, tables)
  claim @inspector.has_seen(tables.decomposed(@chars), tables) and @inspector.mistakes().is_empty()

  spec open = @chars[ended(@chars, tables).size..]
  proof versions.thins_out(open, tables)
  proof moves_past_last_cluster(@cluster_start, @chars, tables)
  order_marks(edit @cluster, tables)
  prove @cluster == version_of(open, :marked, tables)  // These steps keep the proof quick.
  write(edit output.marked, edit @cluster_start.marked, @cluster)

  // Vowels that a joiner kept apart are sorted again, so that a search needn't know their order.
  @cluster.retain(c => not is_accent(tables.role(c)))
  order_marks(edit @cluster, tables)
  prove @cluster == version_of(open, :vowels, tables)  // As above.
  write(edit output.vowels, edit @cluster_start.vowels, @cluster)

  @cluster.retain(c => not is_mark(tables.role(c)))
  prove @cluster == version_of(open, :bare, tables)  // As above.
  write(edit output.bare, edit @cluster_start.bare, @cluster)

  @inspector.report(Span { start: @cluster_start.original, end: @bytes_read }, edit output.findings)
  @cluster_start.original = @bytes_read
  output.boundaries.push(@cluster_start)
  @cluster.clear()
}

// Appends to a piece of one version, and moves that version's offset along.
fn write(edit text: Text, edit offset: Int, chars: [Char]) {
  claim text.char_list() == (old text).char_list() + chars
  claim offset == old offset + size_of(chars)

  size_before = text.size
  for c in chars { text.push_char(c) }

  offset = advanced(offset, text.size - size_before)
}
