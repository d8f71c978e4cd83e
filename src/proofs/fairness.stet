// The proofs about the ceremony, and about what a team is told. Nothing here runs.
import ../contest { Command, Contest }
import ../ranking { beats }
import ../reader { Reader }
import ../standings { Standings }
import ../terms { SubmissionId, TeamId, Verdict }

fn agree_on_batch(one: Standings, other: Standings, number: Size) -> Bool {
  one.batch_count() == other.batch_count()
    and (number >= one.batch_count() or one.batch(number) == other.batch(number))
}

// Whichever command ends the ceremony, the two standings are then the same, byte for byte.
pub fn final_standings_agree(edit contest: Contest, command: Command, number: Size) -> Bool
    fails nothing {
  claim result

  if contest.phase is :final { return true }
  contest.apply(command) catch _ { return true }
  if contest.phase is not :final { return true }
  prove contest.public.has_equal_sheets(contest.judges)
  prove contest.public.score_list() == contest.judges.score_list()

  shown = Standings("", contest.public, contest.roster)
  agree_on_batch(shown, Standings("", contest.judges, contest.roster), number)
}

// From then on, whatever is rejudged, every client that asks is sent the judges' rows.
pub fn final_standings_stay_equal(contest: Contest, reader: Reader, number: Size) -> Bool
    fails nothing {
  proved require contest.is_valid(), contest.phase is :final
  claim result

  latest = if reader.viewer is :judge {
    contest.judges.feed.size()
  } else {
    contest.public.feed.size()
  }

  real = Standings("OK {contest.roster.size()} final {latest}\n", contest.judges, contest.roster)
  prove contest.public.score_list() == contest.judges.score_list()
  agree_on_batch(reader.standings(contest), real, number)
}

// If a reveal changes a team's public sheet, every other team's is left alone, and no team that was
// ranked lower had anything hidden.
pub fn reveals_go_bottom_up(
  edit contest: Contest,
  command: Command,
  team: TeamId,
  other: TeamId,
) -> Bool fails nothing {
  claim result

  if command is not :reveal_one(_) { return true }
  if team == other or other >= contest.public.all_sheets().size { return true }
  before = copy contest
  contest.apply(command) catch _ { return true }
  if contest.public.sheet(team) == before.public.sheet(team) { return true }

  was_lower = beats(before.public.sheet(team).score, before.public.sheet(other).score)
  had_hidden = before.public.sheet(other) != before.judges.sheet(other)
  contest.public.sheet(other) == before.public.sheet(other) and not (was_lower and had_hidden)
}

// In every phase, a verdict that changes a team's sheet is the next notice in that team's feed.
pub fn teams_are_told(edit contest: Contest, command: Command, team: TeamId) -> Bool fails nothing {
  claim result

  (:judge(id, verdict) | :rejudge(id, verdict, _)) = command else return true
  before = copy contest
  contest.apply(command) catch _ { return true }
  if contest.judges.sheet(team) == before.judges.sheet(team) { return true }

  notice = contest.team_feeds.get(team, before.team_feeds.size(team) + 1)
  notice is some(:judged(told, submission, heard))
    and told == team
    and submission.id == id
    and heard == verdict
}

// A verdict on one team's submission puts nothing in another team's feed.
pub fn only_the_owner_is_told(
  edit contest: Contest,
  command: Command,
  team: TeamId,
  number: Int,
) -> Bool fails nothing {
  claim result

  before = copy contest
  contest.apply(command) catch _ { return true }
  notice = contest.team_feeds.get(team, number)
  if notice == before.team_feeds.get(team, number) { return true }
  notice is some(:judged(about, _, _) | :scored(about, _) | :ranked(about, _)) and about == team
}
