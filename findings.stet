// Finds the doubled and stranded marks of a cluster.

import ./offsets { Span }
import ./tables { Role }

// A mark is `doubled` if its letter already has the same one, and `stranded` if it has no letter.
pub type Problem = doubled | stranded

// A mark that's probably a mistake. It's still kept in the versions that keep such marks.
pub data Finding {
  problem: Problem,
  mark: Char,
  offset: Int,    // Where the mark is in the original, or the combined character that holds it.
  cluster: Span,  // What to highlight in the original.
}

// A finding whose cluster hasn't ended yet.
type Suspect { problem: Problem, mark: Char, offset: Int }

pub type Inspector {
  has_letter: Bool = false,
  // The letter's. The tables bound their number, and not the text.
  distinct_marks: List<Char> = [],
  suspects: List<Suspect> = [],
}

pub fn Inspector.new() -> Inspector { Inspector {} }

// Looks at the next decomposed character, which came from this offset in the original.
pub fn Inspector.inspect(edit self, c: Char, role: Role, offset: Int) {
  match role {
    :letter | :other => {
      @has_letter = role is :letter
      @distinct_marks.clear()
    }
    :vowel(_) | :accent(_) => {
      if not @has_letter {
        @suspects.push(Suspect { problem: :stranded, mark: c, offset })
      } else if @distinct_marks.has(c) {
        @suspects.push(Suspect { problem: :doubled, mark: c, offset })
      } else {
        @distinct_marks.push(c)
      }
    }
    :joiner => {}
  }
}

// Hands over what was found in the cluster that has just ended.
pub fn Inspector.report(edit self, cluster: Span, edit findings: List<Finding>) {
  for each in @suspects {
    findings.push(Finding { problem: each.problem, mark: each.mark, offset: each.offset, cluster })
  }

  @suspects.clear()
}
