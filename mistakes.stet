// Says what should be reported of a whole text, with no thought of chunks. Only claims use this.

part proofs/mistakes

import ./findings { Finding, Problem }
import ./tables { Tables }
import ./utf8 { size_of }
import ./versions { ended, is_base }

// A finding in a claim, whose offsets have no limit.
pub spec data Expected { problem: Problem, mark: Char, offset: Int, start: Int, end: Int }

pub spec fn listed(findings: [Finding]) -> [Expected] {
  findings.map(each => Expected {
    problem: each.problem,
    mark: each.mark,
    offset: each.offset,
    start: each.cluster.start,
    end: each.cluster.end,
  })
}

// All that should be reported of a whole text, cluster by cluster.
pub spec fn findings_in(original: [Char], tables: Tables) -> [Expected] {
  decreases original.size

  if original.is_empty() { return [] }
  before = ended(original, tables)
  findings_in(before, tables)
    + placed(mistakes_from(original, before.size, tables), size_of(before), size_of(original))
}

// A finding without its offsets, which depend on how the text is spelled.
pub spec data Report { problem: Problem, mark: Char }

pub spec fn reported(original: [Char], tables: Tables) -> [Report] {
  findings_in(original, tables).map(each => Report { problem: each.problem, mark: each.mark })
}

// A finding without its cluster.
pub spec data Mistake { problem: Problem, mark: Char, offset: Int }

// The findings for these mistakes, in the cluster that runs from `start` to `end`.
pub spec fn placed(mistakes: [Mistake], start: Int, end: Int) -> [Expected] {
  mistakes.map(each => Expected {
    problem: each.problem,
    mark: each.mark,
    offset: each.offset,
    start,
    end,
  })
}

// The mistakes in the original's characters, from the one at `from` on.
pub spec fn mistakes_from(original: [Char], from: Int, tables: Tables) -> [Mistake] {
  if original.is_empty() or original.size <= from { return [] }
  earlier = original[..original.size - 1]
  parts = tables.parts(original[earlier.size])
  mistakes_from(earlier, from, tables)
    + mistakes_among(tables.decomposed(earlier), parts, size_of(earlier), tables)
}

// The mistakes among the parts of one character, which is at this offset.
pub spec fn mistakes_among(
  before: [Char],
  parts: [Char],
  offset: Int,
  tables: Tables,
) -> [Mistake] {
  mark = parts.last() else return []
  earlier = parts[..parts.size - 1]
  found = mistakes_among(before, earlier, offset, tables)
  problem = problem_with(mark, before + earlier, tables) else return found
  found + [Mistake { problem, mark, offset }]
}

// What's wrong with a character that follows this decomposed text, if anything.
pub spec fn problem_with(c: Char, before: [Char], tables: Tables) -> Problem? {
  if tables.role(c) is :letter | :other | :joiner { return none }
  at = before.find_last_where(each => is_base(each, tables)) else return :stranded
  if tables.role(before[at]) is not :letter { return :stranded }
  if before[at..].has(c) { :doubled } else { none }
}
