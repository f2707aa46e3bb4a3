// Maps ranges between the original text and its three versions.

pub type Version = original | marked | vowels | bare

// The bytes from `start` up to, but not including, `end`.
pub data Span { start: Int, end: Int }

// A place between two clusters, as a byte offset from the start of each version. A cluster is a
// letter, or another character that isn't a mark, with all the marks that follow it.
pub data Boundary { original: Int = 0, marked: Int = 0, vowels: Int = 0, bare: Int = 0 }

pub type BadSpan = empty | outside

pub fn advanced(offset: Int, size: Int) -> Int {
  offset.checked_add(size) else panic("no text has 2^63 bytes")
}

pub fn Boundary.offset(self, version: Version) -> Int {
  match version {
    :original => @original
    :marked => @marked
    :vowels => @vowels
    :bare => @bare
  }
}

// Widens a span of the `source` version to whole clusters, and returns where those are in `target`.
// Pass a text's boundaries as they were emitted: all of them, or any unbroken stretch. A span is
// refused if it has no bytes, or reaches past the boundaries. This takes logarithmic time.
export fn map_span(boundaries: [Boundary], span: Span, source: Version, target: Version) -> Span
    fails BadSpan {
  claim never panics
  claim terminates
  claim succeeds
    == (span.start < span.end
      and not boundaries.is_empty()
      and boundaries[0].offset(source) <= span.start
      and span.end <= boundaries[boundaries.size - 1].offset(source))
  claim if fails BadSpan(reason) { (reason is :empty) == (span.end <= span.start) }

  // It runs from the start of the cluster that has the span's first byte, to the end of the cluster
  // that has its last.
  claim if succeeds {
    any i in 1..boundaries.size {
      boundaries[i - 1].offset(source) <= span.start < boundaries[i].offset(source)
        and result.start == boundaries[i - 1].offset(target)
    }
  }

  claim if succeeds {
    any i in 1..boundaries.size {
      boundaries[i - 1].offset(source) < span.end <= boundaries[i].offset(source)
        and result.end == boundaries[i].offset(target)
    }
  }

  if span.start >= span.end { fail :empty }
  if boundaries.is_empty()
      or span.start < boundaries[0].offset(source)
      or span.end > boundaries[boundaries.size - 1].offset(source) {
    fail :outside
  }

  first = boundaries.partition_point(each => each.offset(source) <= span.start) - 1
  last = boundaries.partition_point(each => each.offset(source) < span.end)
  Span { start: boundaries[first].offset(target), end: boundaries[last].offset(target) }
}
