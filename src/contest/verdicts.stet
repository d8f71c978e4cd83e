// The commands that give a verdict or change one. The proofs that the comments name are in
// ../proofs, where effects.stet explains the claims' terms.
part of contest

fn Contest.judge(edit self, id: SubmissionId, verdict: Verdict) {
  team = @owners.get(id) else fail Refusal.no_such_submission
  present = @judges.sheet(team).submission(id).verdict
  if present == verdict { return }
  if present is not none { fail Refusal.already_judged }
  @set_verdict(team, id, verdict)
}

fn Contest.rejudge(edit self, id: SubmissionId, verdict: Verdict, ordinal: Ordinal) {
  team = @owners.get(id) else fail Refusal.no_such_submission
  present = @judges.sheet(team).submission(id).verdict else fail Refusal.not_judged
  count = @team_feeds.rejudgment_count(team, id)
  conflict = Refusal.already_rejudged(count, present)
  if is_new_change(ordinal, count, present == verdict, conflict) { @set_verdict(team, id, verdict) }
}

// The judges and the team always hear of it, and the public does unless it's hidden.
fn Contest.set_verdict(edit self, team: TeamId, id: SubmissionId, verdict: Verdict) {
  // It reaches the boards that it should and its own team's feed, which `apply` claims in turn.
  claim @has_given_verdict(old self, team, id, verdict)
  claim @has_told_team_since(old self, team, id)

  // It only announces places once the standings are final, for places.stet.
  claim if @phase is :final {
    @has_placed_by(old self, @public.score_list())
  } else {
    @public.feed.has_no_new_place(old @public.feed)
  }

  // It keeps the rules in invariants.stet.
  claim @team_feeds.has_kept(old @team_feeds)
  claim if (old self).has_a_sheet_per_team() { @has_a_sheet_per_team() }
  claim if (old self).knows_owners() { @knows_owners() }
  claim if (old self).hides_nothing_outside_freeze() { @hides_nothing_outside_freeze() }

  before = @judges.sheet(team)
  submission = before.submission(id)
  @judges.set_verdict(team, id, verdict)
  if not @phase.hides_verdicts { @public.set_verdict(team, id, verdict) }
  @update_final_places()

  @team_feeds.add(team, :judged(team, submission, verdict))
  score = @judges.sheet(team).score
  if score != before.score { @tell_score(team, score) }
}

fn Contest.tell_score(edit self, team: TeamId, score: Score) {
  // It adds the score and the rank, and nothing else, for team_ranks.stet and team_secrecy.stet.
  claim @has_told_score_since(old self, team, score)

  // It keeps the rules in invariants.stet.
  claim @team_feeds.has_kept(old @team_feeds)
  claim if (old @team_feeds).has_no_gaps() { @team_feeds.has_no_gaps() }

  // Its rivals count by their public scores, or its rank would give away their hidden verdicts.
  rank = ranking.rank_with(@public.scores(), team, score)
  @team_feeds.add(team, :scored(team, score))
  @team_feeds.add(team, :ranked(team, rank))
}
