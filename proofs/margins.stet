// What a wide scan's fields stand for.

part of margins

spec fn WideScan.has_edges(self, alphabet: Alphabet) -> Bool {
  are_edges_before(@edges.items(), @scan.cluster_start, @margin, @scan.chars, alphabet)
}

// These are all the places between clusters from the margin before `start` up to it, in order.
spec fn are_edges_before(
  edges: [Int],
  start: Int,
  margin: Int,
  sheet: [Char],
  alphabet: Alphabet,
) -> Bool {
  not edges.is_empty()
    and edges[edges.size - 1] == start
    and is_wide_start(edges[0], start, margin, sheet, alphabet)
    and are_neighbors(edges, start, sheet, alphabet)
}

// They're places between clusters, in order, with none left out and none past `last`.
spec fn are_neighbors(edges: [Int], last: Int, sheet: [Char], alphabet: Alphabet) -> Bool {
  (every edge in edges {
    0 <= edge <= last and is_between_clusters(edge, sheet, alphabet)
  })
    and every at in 1..edges.size {
      edges[at - 1] < edges[at] and has_no_edge(edges[at - 1] + 1, edges[at], sheet, alphabet)
    }
}

spec fn WideScan.has_openings(self, alphabet: Alphabet) -> Bool {
  are_openings(@openings, @scan.cluster_start, @margin, @scan.chars, alphabet)
    and every start in @scan.starts { has_opening(@openings, start) }
}

spec fn are_openings(
  openings: [Opening],
  last: Int,
  margin: Int,
  sheet: [Char],
  alphabet: Alphabet,
) -> Bool {
  every each in openings {
    each.start <= last and is_wide_start(each.wide_start, each.start, margin, sheet, alphabet)
  }
}

spec fn has_opening(openings: [Opening], start: Int) -> Bool {
  any each in openings { each.start == start }
}

// The waiting matches have the right wide starts. They end in order, and none before `from`.
spec fn WideScan.holds_from(self, from: Int, alphabet: Alphabet) -> Bool {
  waiting = @waiting.items()
  (every each in waiting {
    0 <= each.range.start <= each.range.end <= @scan.cluster_start
      and from <= each.range.end
      and is_wide_start(each.wide.start, each.range.start, @margin, @scan.chars, alphabet)
  })
    and every at, each in waiting {
      every later in at..waiting.size { each.range.end <= waiting[later].range.end }
    }
}

// It's the `earlier` matches and then these ranges, each with the wide start of its opening.
spec fn has_added(
  waiting: [WideMatch],
  earlier: [WideMatch],
  ranges: [Span],
  openings: [Opening],
) -> Bool {
  earlier.is_prefix_of(waiting)
    and waiting.size == earlier.size + ranges.size
    and every at in earlier.size..waiting.size {
      each = waiting[at]
      each.range == ranges[at - earlier.size]
        and openings.has(Opening { start: each.range.start, wide_start: each.wide.start })
    }
}
