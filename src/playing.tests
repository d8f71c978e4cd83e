// Helpers for tests that play a contest with no server. Semicolons stand for line breaks.
import ./contest { Contest }
import ./protocol
import ./standings

pub fn play(edit contest: Contest, script: Str) {
  for line in script.split(';') {
    :publish(command) = protocol.parse(line) else panic("{line} isn't a judge's command")
    contest.apply(command)
  }
}

// A five-hour contest with problems A to C.
pub fn contest_of(teams: [Text]) -> Contest {
  var contest = Contest()
  play(edit contest, "CONTEST 300 3")
  for team in teams { play(edit contest, "TEAM {team}") }
  contest
}

pub fn standings_of(contest: Contest) -> Text {
  standings.lines(contest.board.all_sheets(), contest.roster).lines().join("; ")
}
