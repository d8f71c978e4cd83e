// What subscribers are told, and the line that tells it.
import ./roster { Roster }
import ./scoring { Score, Submission }
import ./terms { Format, Problem, TeamId, Verdict, problem_letter }

pub type Notice =
  | started(Format)
  | team_added(TeamId)
  | submitted(TeamId, Submission)
  | judged(team: TeamId, before: Submission, verdict: Verdict)
  | scored(TeamId, Score)

// What a subscriber follows.
pub data Topics {
  everything: Bool = false,
  teams: Set<TeamId> = Set(),
  problems: Set<Problem> = Set(),
}

fn Topics.covers(self, team: TeamId, problem: Problem) -> Bool {
  @teams.has(team) or @problems.has(problem)
}

// Returns the part of the notice that the subscriber follows, if there is any.
pub fn Topics.select(self, take notice: Notice) -> Notice? {
  if @everything { return notice }
  is_followed = match notice {
    :started(_) => true
    :team_added(team) | :scored(team, _) => @teams.has(team)
    :submitted(team, submission) | :judged(team, submission, _) => @covers(team, submission.problem)
  }

  if is_followed { notice } else { none }
}

pub fn Notice.line(self, roster: Roster) -> Text {
  match self {
    :started(format) => "CONTEST {format.minutes} {format.problems}"
    :team_added(team) => "TEAM {roster.name_of(team)}"
    :submitted(team, submission) => "SUBMISSION {describe(submission, team, roster)}"
    :judged(team, before, verdict) => match before.verdict {
      none => "VERDICT {describe(before, team, roster)} {verdict.code}"
      some(earlier) => "REJUDGED {describe(before, team, roster)} {earlier.code}>{verdict.code}"
    }
    :scored(team, score) => "SCORE {roster.name_of(team)} {score.solved} {score.penalty}"
  }
}

fn describe(submission: Submission, team: TeamId, roster: Roster) -> Text {
  "{submission.id} {roster.name_of(team)} {problem_letter(submission.problem)} {submission.minute}"
}
