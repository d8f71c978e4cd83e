// The proofs that a team finishes with the place that it's given. Nothing here runs.
//
// A place is the team's true one, on the judges' board. Only a verdict or the medals can change
// that, and final_standings.stet shows that the final standings are the judges'.
import ../awards { is_place_of }
import ../contest { Command, Contest }

spec fn has_had_a_reveal(contest: Contest) -> Bool {
  contest.phase is :final or (contest.phase is :ceremony and contest.reveal_count > 0)
}

// runs.stet shows that a run only does what single reveals would.
pub fn places_are_true(edit contest: Contest, command: Command, number: Int) -> ProofOnly<Bool>
    fails nothing {
  proved require contest.is_valid(), command is not :reveal_run(_, _)
  claim result

  before = copy contest
  contest.apply(command) catch _ { return proof_only(true) }
  if before.public.feed.get(number) is not none { return proof_only(true) }
  some(:placed(team, told)) = contest.public.feed.get(number) else return proof_only(true)
  prove has_had_a_reveal(contest)
  prove if contest.phase is :final { contest.public.score_list() == contest.judges.score_list() }
  proof_only(
    has_had_a_reveal(contest)
      and is_place_of(told, team, contest.judges.score_list(), contest.medals)
  )
}

pub fn true_places_stay(edit contest: Contest, command: Command) -> ProofOnly<Bool> fails nothing {
  proved require has_had_a_reveal(contest)
  proved require command is not :judge(_, _) | :rejudge(_, _, _) | :set_medals(_, _)
  claim result

  before = copy contest
  contest.apply(command) catch _ { return proof_only(true) }
  proof_only(contest.judges.differs_only_in_feed(before.judges) and contest.medals == before.medals)
}

// So no submission is ever added once a place has been announced.
pub fn reveals_are_never_undone(edit contest: Contest, command: Command) -> ProofOnly<Bool>
    fails nothing {
  proved require has_had_a_reveal(contest)
  claim result

  contest.apply(command) catch _ { return proof_only(true) }
  proof_only(has_had_a_reveal(contest))
}
