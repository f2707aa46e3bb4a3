// Facts about which marks are reported.

part of mistakes

// Adding a joiner anywhere doesn't change which marks are reported.
pub proof fn joiners_are_ignored(before: [Char], joiner: Char, after: [Char], tables: Tables) {
  require tables.role(joiner) is :joiner, tables.parts(joiner) == [joiner]
  claim reported(before + [joiner] + after, tables) == reported(before + after, tables)

  left = tables.decomposed(before)
  right = tables.decomposed(after)
  only_parts_matter(before + [joiner] + after, tables)
  only_parts_matter(before + after, tables)  // Both sides come down to their decomposed texts.
  reports_skip_joiner(left, joiner, right, tables)
}

// Nor does typing a combined character, such as a ligature, in place of its parts.
pub proof fn parts_are_reported_alike(before: [Char], c: Char, after: [Char], tables: Tables) {
  claim reported(before + [c] + after, tables) == reported(before + tables.parts(c) + after, tables)

  versions.plain_text_stays(tables.parts(c), tables)
  only_parts_matter(before + [c] + after, tables)
  only_parts_matter(before + tables.parts(c) + after, tables)
}

// What's reported of a decomposed text, with no thought of clusters.
spec fn reports_in(parts: [Char], tables: Tables) -> [Report] {
  mark = parts.last() else return []
  earlier = parts[..parts.size - 1]
  problem = problem_with(mark, earlier, tables) else return reports_in(earlier, tables)
  reports_in(earlier, tables) + [Report { problem, mark }]
}

spec fn reports_of(mistakes: [Mistake]) -> [Report] {
  mistakes.map(each => Report { problem: each.problem, mark: each.mark })
}

proof fn only_parts_matter(original: [Char], tables: Tables) {
  claim reported(original, tables) == reports_in(tables.decomposed(original), tables)
  decreases original.size

  if not original.is_empty() {
    before = ended(original, tables)
    only_parts_matter(before, tables)
    reports_from(original, before.size, tables)
    prove original[..before.size] == before
    prove reported(original, tables)
      == reported(before, tables) + reports_of(mistakes_from(original, before.size, tables))
  }
}

proof fn reports_from(original: [Char], from: Int, tables: Tables) {
  require 0 <= from <= original.size
  claim reports_in(tables.decomposed(original), tables)
    == reports_in(tables.decomposed(original[..from]), tables)
      + reports_of(mistakes_from(original, from, tables))
  decreases original.size

  if from < original.size {
    earlier = original[..original.size - 1]
    parts = tables.parts(original[earlier.size])
    reports_from(earlier, from, tables)
    reports_among(tables.decomposed(earlier), parts, size_of(earlier), tables)
    prove original == earlier + [original[earlier.size]]
    prove tables.decomposed(original) == tables.decomposed(earlier) + parts
  }
}

proof fn reports_among(before: [Char], parts: [Char], offset: Int, tables: Tables) {
  claim reports_in(before + parts, tables)
    == reports_in(before, tables) + reports_of(mistakes_among(before, parts, offset, tables))
  decreases parts.size

  if not parts.is_empty() {
    reports_among(before, parts[..parts.size - 1], offset, tables)
  }
}

proof fn reports_skip_joiner(left: [Char], joiner: Char, right: [Char], tables: Tables) {
  require tables.role(joiner) is :joiner
  claim reports_in(left + [joiner] + right, tables) == reports_in(left + right, tables)
  decreases right.size

  if right.last() is some(mark) {
    earlier = right[..right.size - 1]
    reports_skip_joiner(left, joiner, earlier, tables)
    problem_skips_joiner(mark, left, joiner, earlier, tables)
  }
}

proof fn problem_skips_joiner(c: Char, left: [Char], joiner: Char, right: [Char], tables: Tables) {
  require tables.role(joiner) is :joiner
  claim problem_with(c, left + [joiner] + right, tables) == problem_with(c, left + right, tables)
}
