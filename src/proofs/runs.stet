// What the proofs say of a run of reveals. Nothing here runs.
part of contest

// Returns none if the reveal is refused.
fn after_reveal(contest: Contest, ordinal: Ordinal) -> Contest? {
  var after = copy contest
  after.reveal_one(ordinal) catch _ { return none }
  after
}

// The contest after a plain REVEAL of each number up to `last`.
spec fn revealed_singly(contest: Contest, last: Int) -> Contest? {
  if last <= contest.reveal_count { return contest }
  after_reveal(try revealed_singly(contest, last - 1), try Ordinal.of(last))
}

// The next result is from a team whose public rank is the run's, or better.
pub spec fn Contest.has_reached(self, extent: Extent) -> Bool {
  :to_rank(rank) = extent else return false
  (public, judges) = (@public.all_sheets(), @judges.all_sheets())
  public.size == judges.size
    and ceremony.next_team(public, judges) is some(team)
    and rank_among(ceremony.scores_on(public), public[team].score) <= rank
}

// A run is that many single reveals, in its notices and in everything else.
pub fn runs_are_single_reveals(
  edit contest: Contest,
  ordinal: Ordinal,
  extent: Extent,
) -> ProofOnly<Bool> fails nothing {
  claim result

  before = copy contest
  contest.apply(:reveal_run(ordinal, extent)) catch _ { return proof_only(true) }
  proof_only(
    ordinal <= contest.reveal_count <= before.reveal_count + 1_000
      and revealed_singly(before, contest.reveal_count) is some(singly)
      and identical(contest, singly)
  )
}
