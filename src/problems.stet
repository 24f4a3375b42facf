// What's wrong with a description, and where.
import scan

// `offset` counts the description's bytes.
pub data Problem { offset: Size, message: Text }

// The failure of a description that can't be documented.
pub data Invalid { problems: List<Problem> }

pub fn fail_if_any(take problems: List<Problem>) {
  if not problems.is_empty() { fail Invalid { problems } }
}

// Returns a line such as "3:7: message" for each problem, in the order of the description.
pub fn Invalid.lines(self, source: Str) -> List<Text> {
  index = scan.LineIndex(source)
  @problems.sorted_by(problem => problem.offset).map(problem => {
    position = index.position(problem.offset)
    "{position.line}:{position.column}: {problem.message}"
  })
}
