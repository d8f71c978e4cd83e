// The commands that reveal hidden results, one at a time or in a run.
part of contest

const max_reveals_per_run = 1_000

// What the next reveal would release. Returns none if nothing is hidden.
pub fn Contest.upcoming(self) -> Upcoming? {
  claim (result is none) == @public.has_equal_sheets(@judges)

  ceremony.upcoming(@public.all_sheets(), @judges.all_sheets())
}

// Fails unless that reveal can be made now.
pub fn Contest.check_reveal(self, ordinal: Ordinal) {
  match @phase {
    :open | :frozen => fail Refusal.not_ended
    :final => fail Refusal.all_revealed
    :ceremony => {}
  }

  if ordinal != @reveal_count + 1 { fail Refusal.out_of_order }

  // Otherwise the ceremony could pass over a team whose result isn't in yet.
  if @judges.all_sheets().any(sheet => sheet.has_pending()) { fail Refusal.still_judging([]) }
}

fn Contest.reveal_one(edit self, ordinal: Ordinal) {
  claim if (old self).may_reveal(ordinal) { succeeds }
  claim if ordinal <= old @reveal_count { succeeds and identical(self, old self) }
  claim if succeeds and ordinal > old @reveal_count { @reveal_count == ordinal }
  claim if succeeds { @has_placed_by(old self, @judges.score_list()) }
  claim if succeeds and ordinal > old @reveal_count and (old self).upcoming() is some(next) {
    @has_told_result_since(old self, next.team)
  }

  claim if succeeds and ordinal > old @reveal_count and (old self).upcoming() is none {
    @public.differs_only_in_feed(old @public)
  }

  claim if succeeds and ordinal > old @reveal_count { @has_only_revealed_since(old self) }

  if ordinal <= @reveal_count { return }
  @check_reveal(ordinal)
  @reveal_count = ordinal
  if @upcoming() is some(next) { @release(next) }
  @announce_places_below(@last_rank_in_doubt())
  if @upcoming() is none { @enter(:final) }
  prove @phase is :ceremony or (@phase is :final and @public.has_equal_sheets(@judges))
  prove @judges.differs_only_in_feed(old @judges)
  prove @judges.feed.has_kept(old @judges.feed)
  prove @public.feed.has_kept(old @public.feed)
  prove if (old self).has_a_sheet_per_team() { @has_a_sheet_per_team() }
  prove if (old self).has_same_submissions() { @has_same_submissions() }
}

fn Contest.release(edit self, next: Upcoming) {
  proved require @is_teams_next(next)
  claim @public.feed.has_no_new_place(old @public.feed)
  claim @has_told_result_since(old self, next.team)
  claim @public.feed.has_kept(old @public.feed) and @judges.feed.has_kept(old @judges.feed)
  claim if (old self).has_a_sheet_per_team() { @has_a_sheet_per_team() }
  claim if (old self).has_same_submissions() { @has_same_submissions() }

  verdict = next.submission.verdict else panic("a verdict is never withdrawn")
  @announce(:revealing(@reveal_count, next.team, next.submission.problem))
  @public.set_verdict(next.team, next.submission.id, verdict)
}

fn Contest.reveal_run(edit self, ordinal: Ordinal, extent: Extent) {
  claim if (old self).may_reveal(ordinal) { succeeds == not (old self).has_reached(extent) }
  claim if ordinal <= old @reveal_count { succeeds and identical(self, old self) }
  claim if succeeds and ordinal > old @reveal_count {
    @has_only_revealed_since(old self)
      and ordinal <= @reveal_count <= old @reveal_count + max_reveals_per_run
  }

  claim if succeeds {
    revealed_singly(old self, @reveal_count) is some(singly) and identical(self, singly)
  }

  // A run to a rank never releases a result of a team that then has that rank, or a better one.
  claim before Contest.reveal_one(contest, _) { not contest.has_reached(extent) }

  if ordinal <= @reveal_count { return }
  @check_reveal(ordinal)

  // If nothing is hidden, the run is the one reveal that makes the standings final.
  first = @upcoming() else return @reveal_one(ordinal)

  // A host who is hurrying up to the medals mustn't give one away by sending one run too many.
  if extent.stops_before(first) { fail Refusal.rank_reached }

  @reveal_one(ordinal)
  while @reveal_count - ordinal + 1 < max_reveals_per_run {
    invariant @has_only_revealed_since(old self)
    invariant ordinal <= @reveal_count <= old @reveal_count + max_reveals_per_run
    invariant revealed_singly(old self, @reveal_count) is some(singly) and identical(self, singly)

    if @upcoming() is not some(next) or not extent.goes_on(first, next) { break }
    @reveal_one(@reveal_count + 1)
  }
}
