// Chooses the result to reveal next. A result is hidden as long as the public's sheet and the
// judges' differ on it, so there's no list of hidden results that could fall out of step.
import ./ranking { beats }
import ./scoring { Submission }
import ./sheet { Sheet }

// Returns the team that's listed lowest in the public standings, of those with a hidden result.
pub fn next_team(public: [Frozen<Sheet>], judges: [Frozen<Sheet>]) -> Size? {
  require public.size == judges.size
  claim (result is none) == (public == judges)
  claim if result is some(chosen) {
    chosen < public.size and public[chosen] != judges[chosen] and every team in 0..public.size {
      if public[team] != judges[team] { not beats(public[chosen].score, public[team].score) }
    }
  }

  var lowest: Size? = none
  for team, shown in public {
    if shown == judges[team] { continue }
    if lowest is not some(other) or not beats(shown.score, public[other].score) { lowest = team }
  }

  lowest
}

// Returns the judges' version of a team's next hidden result. A team's results go problem by
// problem, and earliest first.
pub fn next_result(public: Sheet, judges: Sheet) -> Submission {
  require public.submissions.size == judges.submissions.size

  var hidden = List<Submission>()
  for position, submission in judges.submissions {
    if submission != public.submissions[position] { hidden.push(submission) }
  }

  hidden.min_by(each => (each.problem, each.minute, each.id)) else panic("the sheets differ")
}
