// Finds the doubled and stranded marks of a cluster.

part proofs/findings

import ./mistakes { Mistake, listed, mistakes_among, placed, problem_with }
import ./offsets { Span }
import ./tables { Tables }
import ./versions { is_base }

// A mark is `doubled` if its letter already has the same one, and `stranded` if it has no letter.
pub type Problem = doubled | stranded

// A mark that's probably a mistake. It's still kept in the versions that keep such marks.
pub data Finding {
  problem: Problem,
  mark: Char,
  offset: Int,    // Where the mark is in the original, or the combined character that holds it.
  cluster: Span,  // What to highlight in the original.
}

// A finding whose cluster hasn't ended yet.
type Suspect { problem: Problem, mark: Char, offset: Int }

pub type Inspector {
  has_letter: Bool = false,
  // The letter's. The tables bound their number, and not the text.
  distinct_marks: List<Char> = [],
  suspects: List<Suspect> = [],
}

pub fn Inspector.new() -> Inspector { Inspector {} }

// Looks at the parts of the next character, which is at this offset in the original. Only proofs
// have the decomposed text `before` it.
pub fn Inspector.inspect(
  edit self,
  parts: [Char],
  offset: Int,
  before: ProofOnly<List<Char>>,
  tables: Tables,
) {
  proved require @has_seen(before, tables)
  claim @has_seen(before + parts, tables)
  claim @mistakes() == (old self).mistakes() + mistakes_among(before, parts, offset, tables)

  for at, c in parts {
    @inspect_part(c, offset, proof_only(before + parts[..at]), tables)
  }
}

fn Inspector.inspect_part(
  edit self,
  c: Char,
  offset: Int,
  before: ProofOnly<List<Char>>,
  tables: Tables,
) {
  proved require @has_seen(before, tables)
  claim @has_seen(before + [c], tables)
  claim @mistakes()
    == (old self).mistakes()
      + if problem_with(c, before, tables) is some(problem) {
        [Mistake { problem, mark: c, offset }]
      } else {
        []
      }

  role = tables.role(c)
  match role {
    :letter | :other => {
      @has_letter = role is :letter
      @distinct_marks.clear()
    }
    :vowel(_) | :accent(_) => {
      if not @has_letter {
        @suspects.push(Suspect { problem: :stranded, mark: c, offset })
      } else if @distinct_marks.has(c) {
        @suspects.push(Suspect { problem: :doubled, mark: c, offset })
      } else {
        @distinct_marks.push(c)
      }
    }
    :joiner => {}
  }
}

// Hands over what was found in the cluster that has just ended.
pub fn Inspector.report(edit self, cluster: Span, edit findings: List<Finding>) {
  claim listed(findings)
    == listed(old findings) + placed((old self).mistakes(), cluster.start, cluster.end)
  claim identical(self, Inspector { ..old self, suspects: [] })

  for each in @suspects {
    findings.push(Finding { problem: each.problem, mark: each.mark, offset: each.offset, cluster })
  }

  @suspects.clear()
}
