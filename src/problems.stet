// What is wrong with a set of notes, in words for the inspector who typed them.

// Lines are numbered from 1.
pub data Problem { line: Int, message: Text }

pub data BadNotes { problems: List<Problem> }

// Puts the problems in the order of their lines.
pub fn BadNotes.new(problems: [Problem]) -> BadNotes {
  claim is_permutation(result.problems, problems)

  BadNotes { problems: problems.sorted_by(problem => problem.line) }
}
