// The library that C calls. It normalizes streaming text here, searches it in searcher.stet and
// wide_searcher.stet, and mends its UTF-8 in mender.stet. offsets.stet maps ranges.

part searcher, wide_searcher, mender, proofs/niqqud, proofs/highlighting, proofs/searcher
part proofs/wide_searcher, proofs/mender

must only panic explicitly

import ./alphabet { Alphabet, Group, are_valid_lists }
import ./clusters { Output, Progress }
import ./decoder { BadUtf8, Decoder, valid_size }
import ./margins { Margin, WideMatch, WideScan }
import ./matches { are_the_matches, as_ranges, as_units, found_in, found_so_far, wanted_in }
import ./mistakes { findings_in, listed }
import ./offsets { Boundary, Span, Version, advanced, map_span }
import ./ordering
import ./search { Query, Scan, Scope }
import ./tables { BadTable, CodeRange, Decomposition, Tables, are_valid }
import ./tokens { tokenize_words }
import ./utf8 {
  Rest, begins_utf8, chars_of, cuts_a_character, is_in_a_character, is_mended, lists_its_chars,
  size_of, stops_being_utf8,
}
import ./versions {
  canonical, cluster_starts, edges, ended, is_edge, is_mapped, lie_at, offset_of, version_of,
}
import ./wide_ranges { are_settled, is_widest, ranges_of }

// Normalizes one text after another, each of which is pushed in chunks.
pub type Normalizer {
  tables: Tables,
  decoder: Decoder = Decoder.new(),
  progress: Progress = Progress.new(),
}
  claim @progress.is_in_step(@tables) and @progress.chars == @decoder.chars()

// It's ready for the start of a text.
spec fn Normalizer.is_fresh(self) -> Bool { identical(self, Normalizer { tables: @tables }) }

// Makes a normalizer with its own copy of the tables, which can be listed in any order.
export fn Normalizer.new(ranges: [CodeRange], decompositions: [Decomposition]) -> Normalizer
    fails BadTable {
  claim never panics
  claim terminates
  claim succeeds == are_valid(ranges, decompositions)
  claim if succeeds {
    result.is_fresh() and result.tables.is_copy_of(ranges, decompositions)
  }

  Normalizer { tables: Tables.new(ranges, decompositions) }
}

// Reads the next chunk of the text, which may end anywhere, even inside a character. The last
// letter is held back, since more of its marks may follow. A refused chunk changes nothing.
export fn Normalizer.push(edit self, chunk: [u8]) -> Output fails BadUtf8 {
  claim never panics except [advanced]
  claim terminates
  claim if fails { identical(self, old self) }
  claim identical(@tables, old @tables)

  // The decoder accepts or refuses the bytes.
  spec all = (old @decoder).pushed() + chunk
  claim succeeds == begins_utf8(all)
  claim if succeeds { @decoder.has_read(chunk, old @decoder) }
  claim if fails BadUtf8 { offset } { stops_being_utf8(all, offset) }

  // It writes out the clusters that the new characters end, with their findings.
  spec before = old @progress.chars
  claim if succeeds {
    result.extends(ended(before, @tables), ended(@progress.chars, @tables), @tables)
  }

  // It emits a boundary for each cluster that they start, which is right in all four texts.
  claim if succeeds {
    lie_at(
      result.boundaries,
      cluster_starts(@progress.chars, before.size, @tables),
      @progress.chars,
      @tables,
    )
  }

  @decoder.push(chunk, text => @progress.read(text, @tables))
}

// Ends the text, and returns what was held back. The next push begins a new text. If the text ends
// inside a character, this fails and changes nothing.
export fn Normalizer.finish(edit self) -> Output fails BadUtf8 {
  claim never panics except [advanced]
  claim terminates
  claim succeeds == is_utf8((old @decoder).pushed())
  claim if fails BadUtf8 { offset } { stops_being_utf8((old @decoder).pushed(), offset) }
  claim if fails { identical(self, old self) }
  claim if succeeds {
    result.extends(ended(old @progress.chars, @tables), old @progress.chars, @tables)
  }

  claim if succeeds {
    lie_at(result.boundaries, [(old @progress.chars).size], old @progress.chars, @tables)
  }

  claim if succeeds { @is_fresh() }
  claim identical(@tables, old @tables)

  @decoder.finish()
  @progress.finish(@tables)
}

// Abandons the text, as after a failure. The next push begins a new text.
export fn Normalizer.reset(edit self) {
  claim never panics
  claim terminates
  claim @is_fresh() and identical(@tables, old @tables)

  @decoder = Decoder.new()
  @progress = Progress.new()
}
