// What subscribers are told, and the line that tells it.
import ./awards { Placing }
import ./ranking { Move }
import ./roster { Roster }
import ./scoring { Score, Submission }
import ./terms { Format, Phase, Problem, Rank, SubmissionId, TeamId, Verdict, problem_letter }

pub data Solver { team: TeamId, submission: SubmissionId }

pub type Notice =
  | started(Format)
  | entered(Phase)
  | team_added(TeamId)
  | submitted(TeamId, Submission)
  | judged(team: TeamId, before: Submission, verdict: Verdict)
  | scored(TeamId, Score)
  | moved(List<Move>)
  | first_solver_changed(problem: Problem, from: Solver?, to: Solver?)
  | revealing(ordinal: Int, team: TeamId, problem: Problem)
  | placed(TeamId, Placing)
  | ranked(TeamId, Rank)

// Returns none unless the notice tells of a rejudgment.
pub fn Notice.rejudged_id(self) -> SubmissionId? {
  if self is :judged(_, before, _) and before.verdict is not none { before.id } else { none }
}

// What a subscriber follows.
pub data Topics {
  everything: Bool = false,
  ranks: Bool = false,
  teams: Set<TeamId> = Set(),
  problems: Set<Problem> = Set(),
}

fn Topics.covers(self, team: TeamId, problem: Problem) -> Bool {
  @teams.has(team) or @problems.has(problem)
}

// Returns the part of the notice that the subscriber follows, if there is any.
pub fn Topics.select(self, take notice: Notice) -> Notice? {
  if @everything { return notice }
  is_followed = match notice {
    :started(_) | :entered(_) => true
    :team_added(team) | :scored(team, _) => @teams.has(team)
    :submitted(team, submission) | :judged(team, submission, _) => @covers(team, submission.problem)
    :revealing(_, team, problem) => @ranks or @covers(team, problem)
    :placed(team, _) => @ranks or @teams.has(team)
    :ranked(_, _) => false  // It's only in a team's own feed, which has no topics.
    :first_solver_changed(problem, from, to) => @problems.has(problem)
      or [from, to].any(solver => solver is some(each) and @teams.has(each.team))
    :moved(moves) => {
      followed = moves.filter(move => @ranks or @teams.has(move.team))
      return if followed.is_empty() { none } else { :moved(followed) }
    }
  }

  if is_followed { notice } else { none }
}

pub fn Notice.line(self, roster: Roster) -> Text {
  match self {
    :started(format) => "CONTEST {format.minutes} {format.problems}"
    :entered(phase) => "PHASE {phase.name}"
    :team_added(team) => "TEAM {roster.name_of(team)}"
    :submitted(team, submission) => "SUBMISSION {describe(submission, team, roster)}"
    :judged(team, before, verdict) => match before.verdict {
      none => "VERDICT {describe(before, team, roster)} {verdict.code}"
      some(earlier) => "REJUDGED {describe(before, team, roster)} {earlier.code}>{verdict.code}"
    }
    :scored(team, score) => "SCORE {roster.name_of(team)} {score.solved} {score.penalty}"
    :ranked(team, rank) => "RANK {roster.name_of(team)} {rank}"
    :moved(moves) => {
      words = moves.map(move => "{roster.name_of(move.team)}:{move.from}>{move.to}")
      "RANKS {words.join(" ")}"
    }
    :revealing(ordinal, team, problem) =>
      "REVEAL {ordinal} {roster.name_of(team)} {problem_letter(problem)}"
    :placed(team, placing) =>
      "PLACE {roster.name_of(team)} {placing.rank} {placing.medal?.name else "-"}"
    :first_solver_changed(problem, _, to) => match to {
      some(solver) =>
        "FIRST {problem_letter(problem)} {roster.name_of(solver.team)} {solver.submission}"
      none => "FIRST {problem_letter(problem)}"
    }
  }
}

fn describe(submission: Submission, team: TeamId, roster: Roster) -> Text {
  "{submission.id} {roster.name_of(team)} {problem_letter(submission.problem)} {submission.minute}"
}
