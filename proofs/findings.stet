// What an inspector's fields stand for.

part of findings

// It knows whether this decomposed text ends on a letter, and if so which marks that letter has.
pub spec fn Inspector.has_seen(self, before: [Char], tables: Tables) -> Bool {
  at = before.find_last_where(each => is_base(each, tables)) else return not @has_letter
  if tables.role(before[at]) is not :letter { return not @has_letter }
  @has_letter and every c: Char {
    if tables.role(c) is :vowel(_) | :accent(_) { @distinct_marks.has(c) == before[at..].has(c) }
  }
}

// What it has found and not yet reported.
pub spec fn Inspector.mistakes(self) -> [Mistake] {
  @suspects.map(each => Mistake { problem: each.problem, mark: each.mark, offset: each.offset })
}
