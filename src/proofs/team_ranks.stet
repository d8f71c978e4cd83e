// The proofs about the rank that a team is told. Nothing here runs.
//
// `Feed.add` keeps it out of the other feeds, and team_secrecy.stet shows that it gives nothing
// away.
import ../contest { Command, Contest }
import ../notices { Notice }
import ../ranking { rank_among }
import ../terms { TeamId }

// Only a verdict or a rejudgment adds to a team's feed, as `Contest.apply` claims. The feed gains
// that verdict at most, unless the team's score changes. Then the new score and one rank follow it.
// The rank sets that score against the other teams' public scores.
pub fn rank_follows_each_score(
  edit contest: Contest,
  command: Command,
  team: TeamId,
) -> ProofOnly<Bool> fails nothing {
  proved require command is :judge(_, _) | :rejudge(_, _, _)
  claim result

  before = copy contest
  was = before.judges.sheet(team).score
  last = before.team_feeds.size(team)
  contest.apply(command) catch _ { return proof_only(true) }
  score = contest.judges.sheet(team).score
  added = contest.team_feeds.size(team) - last
  first = contest.team_feeds.get(team, last + 1)
  second = contest.team_feeds.get(team, last + 2)
  third = contest.team_feeds.get(team, last + 3)
  prove if score == was {
    added == 0 or (added == 1 and first is some(:judged(_, _, _)))
  } by {
    cases command
  }

  if score == was {
    return proof_only(added == 0 or (added == 1 and first is some(:judged(_, _, _))))
  }

  prove added == 3 by { cases command }
  prove first is some(:judged(_, _, _)) by { cases command }
  prove second == Notice.scored(team, score) by { cases command }
  prove third is some(:ranked(about, rank))
      and about == team
      and rank == rank_among(contest.public.score_list().with_item_at(team, score), score) by {
    cases command
  }

  proof_only(
    added == 3
      and first is some(:judged(_, _, _))
      and second == Notice.scored(team, score)
      and third is some(:ranked(about, rank))
      and about == team
      and rank == rank_among(contest.public.score_list().with_item_at(team, score), score)
  )
}

// So unless another team's score is hidden, that's the team's rank on the judges' board.
pub proof fn rank_is_true_unless_a_rival_is_hidden(contest: Contest, team: TeamId) {
  require contest.is_valid(), team < contest.roster.size()
  require contest.phase is :open | :final or every other, score in contest.judges.score_list() {
    other == team or contest.public.score_list()[other] == score
  }

  claim contest.public.score_list().with_item_at(team, contest.judges.score_list()[team])
    == contest.judges.score_list()
}
