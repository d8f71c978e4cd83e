// Works out one team's score from its submissions, in whatever order they were published.
import ./terms { Minute, Problem, SubmissionId, Verdict, max_problems, max_submissions_per_team }

const minutes_per_wrong_try = 20

// A submission with no verdict is pending.
pub data Submission { id: SubmissionId, problem: Problem, minute: Minute, verdict: Verdict? = none }

pub type Submissions = List<Submission> where it.size <= max_submissions_per_team

pub fn Submission.is_before(self, other: Submission) -> Bool {
  @minute < other.minute or (@minute == other.minute and @id < other.id)
}

fn Submission.solves(self, problem: Problem) -> Bool {
  @problem == problem and @verdict == :accepted
}

fn Submission.is_wrong(self) -> Bool { @verdict is some(verdict) and verdict.is_penalized }

// The claims below share these tests with the code, so this says what each of them means.
pub proof fn tries_follow_the_rules(one: Submission, other: Submission, problem: Problem) {
  claim one.solves(problem) == (one.problem == problem and one.verdict is some(:accepted))

  // Submissions count by minute, and within a minute the lower id came first.
  claim one.is_before(other)
    == if one.minute != other.minute { one.minute < other.minute } else { one.id < other.id }

  // Any verdict is a wrong try, unless it's a solution or a compile error.
  claim one.is_wrong() == (one.verdict is not none | some(:accepted | :compile_error))
}

// How a team stands on one problem. The counts leave out whatever came after its solution.
pub data Cell { solution: Submission?, wrong_tries: Size, pending_tries: Size }

pub fn cell(submissions: Submissions, problem: Problem) -> Cell {
  // The solution is the earliest accepted submission, if there is one.
  claim (result.solution is not none) == submissions.any(each => each.solves(problem))
  claim if result.solution is some(solution) {
    submissions.has(solution)
      and solution.solves(problem)
      and not submissions.any(each => each.solves(problem) and each.is_before(solution))
  }

  // Only wrong tries at this problem count, and only those from before the solution.
  claim if result.solution is some(solution) {
    result.wrong_tries == submissions.count(
      each => each.problem == problem and each.is_wrong() and each.is_before(solution)
    )
  }

  tries = submissions.filter(each => each.problem == problem)
  solution = copy tries.filter(each => each.solves(problem)).min_by(each => (each.minute, each.id))
  counted = tries.filter(each => solution is not some(last) or each.is_before(last))
  Cell {
    solution,
    wrong_tries: counted.count(each => each.is_wrong()),
    pending_tries: counted.count(each => each.verdict is none),
  }
}

pub fn Cell.penalty(self) -> Int {
  claim result == if @solution is some(solution) { solution.minute + 20 * @wrong_tries } else { 0 }

  solution = @solution else return 0
  solution.minute + minutes_per_wrong_try * @wrong_tries
}

pub data Score { solved: Size = 0, penalty: Int = 0 }

pub fn score(submissions: Submissions) -> Score {
  claim result.solved == range_list(0, max_problems).count(
    problem => submissions.any(each => each.problem == problem and each.verdict == :accepted)
  )
  claim result.penalty
    == range_list(0, max_problems).sum(problem => cell(submissions, problem).penalty())

  var total = Score {}
  for problem in 0..max_problems {
    outcome = cell(submissions, problem)
    if outcome.solution is not none { total.solved += 1 }
    total.penalty += outcome.penalty()
  }

  total
}
