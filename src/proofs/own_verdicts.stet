// The proofs that a team's own feed has its verdicts, and no other team's. Nothing here runs.
//
// delivery.stet shows that the team is then sent all of that feed.
import ../contest { Command, Contest }
import ../terms { TeamId }

// In every phase, a verdict that changes a team's sheet is the next notice in that team's feed.
pub fn teams_are_told(edit contest: Contest, command: Command, team: TeamId) -> Bool fails nothing {
  claim result

  (:judge(id, verdict) | :rejudge(id, verdict, _)) = command else return true
  before = copy contest
  contest.apply(command) catch _ { return true }
  if contest.judges.sheet(team) == before.judges.sheet(team) { return true }

  notice = contest.team_feeds.get(team, before.team_feeds.size(team) + 1)
  notice is some(:judged(told, submission, heard))
    and told == team
    and submission.id == id
    and heard == verdict
}

// A verdict on one team's submission puts nothing in another team's feed.
pub fn only_the_owner_is_told(
  edit contest: Contest,
  command: Command,
  team: TeamId,
  number: Int,
) -> Bool fails nothing {
  claim result

  before = copy contest
  contest.apply(command) catch _ { return true }
  notice = contest.team_feeds.get(team, number)
  if notice == before.team_feeds.get(team, number) { return true }
  notice is some(:judged(about, _, _) | :scored(about, _) | :ranked(about, _)) and about == team
}
