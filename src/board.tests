// The store's rule for the freeze relies on this, and no command breaks that rule.
test "a new team or submission isn't a change of verdicts, but a verdict or a rejudgment is" {
  empty = Board()
  var pending = copy empty
  pending.add_team(0)
  pending.add_submission(0, Submission { id: 1, problem: 0, minute: 5 })
  expect pending.has_same_verdicts_as(empty)

  var judged = copy pending
  judged.set_verdict(0, 1, :wrong_answer)
  expect not judged.has_same_verdicts_as(pending)

  var rejudged = copy judged
  rejudged.set_verdict(0, 1, :time_limit)
  expect not rejudged.has_same_verdicts_as(judged)
}
