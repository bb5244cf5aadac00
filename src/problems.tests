test "problems are in the order of their lines, and those on one line keep their order" {
  problems = [(9, "c"), (2, "b"), (2, "a")].map(((line, message)) => Problem { line, message })
  expect BadNotes(problems).problems.map(problem => problem.message) == ["b", "a", "c"]
}
