// Gives the submissions increasing ids.
fn score_of(tries: [(Problem, Minute, Verdict?)]) -> (Int, Int) {
  var submissions = List<Submission>()
  for id, (problem, minute, verdict) in tries {
    submissions.push(Submission { id, problem, minute, verdict })
  }

  total = score(submissions)
  (total.solved, total.penalty)
}

test "a solved problem costs its minute, and 20 for each wrong try before it" {
  wrong = each(Verdict.wrong_answer, :time_limit, :memory_limit, :runtime_error)
  expect score_of([(0, 5, wrong), (0, 9, wrong), (0, 30, :accepted), (25, 7, :accepted)]) == (2, 77)
}

test "unsolved problems, compile errors and pending tries cost nothing" {
  expect score_of([]) == (0, 0)
  expect score_of([(1, 2, :wrong_answer), (0, 3, :compile_error), (0, 4, none), (0, 9, :accepted)])
    == (1, 9)
}

test "tries after the solution don't count, even if they're published first" {
  expect score_of([(0, 50, :accepted), (0, 40, :wrong_answer), (0, 10, :accepted)]) == (1, 10)
}

test "within a minute, the lower id came first" {
  expect score_of([(0, 10, :wrong_answer), (0, 10, :accepted), (0, 10, :wrong_answer)]) == (1, 30)
}
