// What the parts of a command do to the contest. Nothing here runs. The proofs about every command
// use these in place of the code, which is too long to follow. In each, `before` is the contest as
// it was when that part began.
part of contest

// The contests are the same in all but the judges' board and the teams' private feeds.
pub spec fn Contest.looks_like(self, other: Contest) -> Bool {
  identical(self, Contest { ..other, judges: @judges, team_feeds: @team_feeds })
}

// ## Verdicts

// A verdict or a rejudgment has taken effect, unless it was refused or the submission already had
// it, and then nothing has changed. Any other command has left the teams' own feeds alone.
spec fn Contest.has_judged_as_told(
  self,
  before: Contest,
  command: Command,
  is_accepted: Bool,
) -> Bool {
  (:judge(id, verdict) | :rejudge(id, verdict, _)) =
    command else return identical(@team_feeds, before.team_feeds)
  if is_accepted
      and before.owner_of(id) is some(team)
      and before.judges.verdict_on(team, id) != verdict {
    @has_given_verdict(before, team, id, verdict) and @has_told_team_since(before, team, id)
  } else {
    identical(self, before)
  }
}

// The judges' board has the verdict and has announced it, and so has the public's, unless it's
// hidden.
spec fn Contest.has_given_verdict(
  self,
  before: Contest,
  team: TeamId,
  id: SubmissionId,
  verdict: Verdict,
) -> Bool {
  @judges.has_given_verdict(before.judges, team, id, verdict)
    and (before.phase is :frozen | :ceremony
      or @public.has_given_verdict(before.public, team, id, verdict))
}

// The team's feed has gained a verdict on that submission, and then its score and rank if the score
// has changed. Other teams keep their feeds and their sheets.
spec fn Contest.has_told_team_since(self, before: Contest, team: TeamId, id: SubmissionId) -> Bool {
  opaque
  was = before.judges.sheet_if_any(team) else return false
  now = @judges.sheet_if_any(team) else return false
  last = before.team_feeds.count(team)
  is_rejudged = before.judges.verdict_on(team, id) is not none
  leaves_others = every other: TeamId {
    other == team
      or (@team_feeds.agree_on(other, before.team_feeds)
        and @judges.sheet_if_any(other) == before.judges.sheet_if_any(other))
  }

  keeps_count = every each: SubmissionId {
    @team_feeds.rejudgments_of(team, each)
      == before.team_feeds.rejudgments_of(team, each)
        + if each == id and is_rejudged { 1 } else { 0 }
  }

  leaves_others
    and keeps_count
    and @team_feeds.count(team) == last + if now.score == was.score { 1 } else { 3 }
    and @team_feeds.notice_if_any(team, last + 1) is some(:judged(_, _, _))
    and (now.score == was.score or @ends_with_score_and_rank(team, now.score))
}

// The team's feed has gained that score and its rank, and nothing else has changed.
spec fn Contest.has_told_score_since(self, before: Contest, team: TeamId, score: Score) -> Bool {
  (was, now) = (before.team_feeds, @team_feeds)
  keeps_earlier = every number: Int {
    was.count(team) < number <= now.count(team) or now.get(team, number) == was.get(team, number)
  }

  keeps_counts = every id: SubmissionId {
    now.rejudgments_of(team, id) == was.rejudgments_of(team, id)
  }

  leaves_others = every other: TeamId { other == team or now.agree_on(other, was) }
  identical(self, Contest { ..before, team_feeds: now })
    and now.count(team) == was.count(team) + 2
    and @ends_with_score_and_rank(team, score)
    and keeps_earlier
    and keeps_counts
    and leaves_others
}

// The last two notices in the team's feed are that score, and the rank that it would have among the
// other teams' public scores.
spec fn Contest.ends_with_score_and_rank(self, team: TeamId, score: Score) -> Bool {
  last = @team_feeds.count(team)
  @team_feeds.notice_if_any(team, last - 1) == Notice.scored(team, score)
    and @team_feeds.notice_if_any(team, last) is some(:ranked(about, rank))
    and about == team
    and @public.rank_given(team, score) == rank
}

// ## Reveals

// The ceremony is on, that reveal is the next, and every submission has a verdict. This is what
// `check_reveal` should let through.
spec fn Contest.may_reveal(self, ordinal: Int) -> Bool {
  @phase is :ceremony and ordinal == @reveal_count + 1 and every team: TeamId {
    if @judges.sheet_if_any(team) is some(sheet) {
      every each in sheet.submissions { each.verdict is not none }
    }
  }
}

// That result is on the public board, where no other has changed. The public feed has announced it
// and then told its verdict, and has told no other.
spec fn Contest.has_released_since(self, before: Contest, next: Upcoming) -> Bool {
  shown = before.public.sheet_if_any(next.team) else return false
  at = shown.submissions.find_where(each => each.id == next.submission.id) else return false
  verdict = next.submission.verdict else return false
  first = before.public.feed.size() + 1
  @public.sheet_if_any(next.team)?.submissions
      == shown.submissions.with_item_at(at, Submission { ..shown.submissions[at], verdict })
    and @public.has_other_sheets_of(before.public, next.team)
    and @public.feed.get(first) is some(:revealing(ordinal, team, problem))
    and (ordinal, team, problem) == (@reveal_count, next.team, next.submission.problem)
    and @public.feed.get(first + 1) == Notice.judged(next.team, shown.submissions[at], verdict)
    and @public.feed.extends(before.public.feed, verdict_at: first + 1)
}

// What one reveal keeps true, and so any number of them do. The ceremony goes on, unless nothing is
// hidden any more. The judges' sheets, the medals and the teams' own feeds are as they were, and no
// notice or submission has been lost.
spec fn Contest.has_only_revealed_since(self, before: Contest) -> Bool {
  changed = Contest {
    ..before,
    phase: @phase,
    reveal_count: @reveal_count,
    judges: @judges,
    public: @public,
    placings: @placings,
  }

  identical(self, changed)
    and before.phase is :ceremony
    and (@phase is :ceremony or (@phase is :final and @public.has_equal_sheets(@judges)))
    and @judges.differs_only_in_feed(before.judges)
    and @judges.feed.has_kept(before.judges.feed)
    and @public.feed.has_kept(before.public.feed)
    and (@has_a_sheet_per_team() or not before.has_a_sheet_per_team())
    and (@has_same_submissions() or not before.has_same_submissions())
}

// ## Places

// Nothing has changed but the latest places, and the boards' feeds, which have gained no verdict.
spec fn Contest.has_only_placed_since(self, before: Contest) -> Bool {
  identical(self, Contest { ..before, judges: @judges, public: @public, placings: @placings })
    and @judges.differs_only_in_feed(before.judges)
    and @public.differs_only_in_feed(before.public)
    and @judges.feed.extends(before.judges.feed, verdict_at: none)
    and @public.feed.extends(before.public.feed, verdict_at: none)
}

// Each new place in the public feed is that team's among these scores.
pub spec fn Contest.has_placed_by(self, before: Contest, scores: [Score]) -> Bool {
  every number: Int {
    if before.public.feed.get(number) is none
        and @public.feed.get(number) is some(:placed(team, told)) {
      awards.is_place_of(told, team, scores, @medals)
    }
  }
}

// Each team below that rank has the same score and rank on both boards.
spec fn Contest.is_settled_below(self, last: Int) -> Bool {
  every team, score in @public.score_list() {
    if rank_among(@public.score_list(), score) > last {
      @judges.score_list().get(team) == score
        and rank_among(@judges.score_list(), score) == rank_among(@public.score_list(), score)
    }
  }
}
