// The commands that reveal hidden results, one at a time or in a run. The proofs that the comments
// name are in ../proofs, where effects.stet explains the claims' terms.
part of contest

const max_reveals_per_run = 1_000

// What the next reveal would release. Returns none if nothing is hidden.
pub fn Contest.upcoming(self) -> Upcoming? {
  claim (result is none) == @public.has_equal_sheets(@judges)

  ceremony.upcoming(@public.all_sheets(), @judges.all_sheets())
}

// Fails unless that reveal can be made now. If verdicts are missing, the refusal names up to
// `max_ids` of those submissions.
pub fn Contest.check_reveal(self, ordinal: Ordinal, max_ids: Size = 0) {
  match @phase {
    :open | :frozen => fail Refusal.not_ended
    :final => fail Refusal.all_revealed
    :ceremony => {}
  }

  if ordinal != @reveal_count + 1 { fail Refusal.out_of_order }

  // Otherwise the ceremony could pass over a team whose result isn't in yet.
  sheets = @judges.all_sheets()
  if sheets.find_where(sheet => sheet.has_pending()) is some(first) {
    fail Refusal.still_judging(ceremony.lowest_pending_ids(sheets[first..], max_ids))
  }
}

fn Contest.reveal_one(edit self, ordinal: Ordinal) {
  spec is_new = ordinal > old @reveal_count

  // A valid reveal is made, for acceptance.stet, and a repeat changes nothing, for repeats.stet.
  claim if (old self).may_reveal(ordinal) { succeeds }
  claim if not is_new { succeeds and identical(self, old self) }

  // It releases the next result if there is one, and no other, for reveals.stet.
  claim if succeeds and is_new {
    match (old self).upcoming() {
      some(next) => @has_released_since(old self, next)
      none => @public.differs_only_in_feed(old @public)
    }
  }

  // Each place that it announces is the team's true one, for places.stet.
  claim if succeeds { @has_placed_by(old self, @judges.score_list()) }

  // It does nothing else, which every proof about `apply` needs.
  claim if succeeds and is_new {
    @reveal_count == ordinal and @has_only_revealed_since(old self)
  }

  if ordinal <= @reveal_count { return }
  @check_reveal(ordinal)
  @reveal_count = ordinal
  if @upcoming() is some(next) { @release(next) }
  last_in_doubt = @last_rank_in_doubt()
  @announce_places_below(last_in_doubt)
  if last_in_doubt == 0 { @enter(:final) }
}

fn Contest.release(edit self, next: Upcoming) {
  // These are its share of what `reveal_one` claims.
  claim @has_released_since(old self, next) and @public.feed.has_no_new_place(old @public.feed)
  claim @public.feed.has_kept(old @public.feed) and @judges.feed.has_kept(old @judges.feed)
  claim if (old self).has_a_sheet_per_team() { @has_a_sheet_per_team() }
  claim if (old self).has_same_submissions() { @has_same_submissions() }

  verdict = next.submission.verdict else panic("a verdict is never withdrawn")
  @announce(:revealing(@reveal_count, next.team, next.submission.problem))
  @public.set_verdict(next.team, next.submission.id, verdict)
}

fn Contest.reveal_run(edit self, ordinal: Ordinal, extent: Extent) {
  // A valid run is made unless it has reached its rank, and a repeat changes nothing.
  claim if (old self).may_reveal(ordinal) { succeeds == not (old self).has_reached(extent) }
  claim if ordinal <= old @reveal_count { succeeds and identical(self, old self) }

  // It does just what that many single reveals would, for runs.stet.
  claim if succeeds and ordinal > old @reveal_count {
    @has_only_revealed_since(old self)
      and ordinal <= @reveal_count <= old @reveal_count + max_reveals_per_run
  }

  claim if succeeds {
    revealed_singly(old self, @reveal_count) is some(singly) and identical(self, singly)
  }

  // A run to a rank never releases a result of a team that then has that rank, or a better one.
  claim before Contest.reveal_one(contest, _) { not contest.has_reached(extent) }

  if ordinal <= @reveal_count { return }
  @check_reveal(ordinal)

  // If nothing is hidden, the run is the one reveal that makes the standings final.
  first = @upcoming() else return @reveal_one(ordinal)

  // A host who is hurrying up to the medals mustn't give one away by sending one run too many.
  if extent.stops_before(first) { fail Refusal.rank_reached }

  @reveal_one(ordinal)
  while @reveal_count - ordinal + 1 < max_reveals_per_run {
    invariant @has_only_revealed_since(old self)
    invariant ordinal <= @reveal_count <= old @reveal_count + max_reveals_per_run
    invariant revealed_singly(old self, @reveal_count) is some(singly) and identical(self, singly)

    if @upcoming() is not some(next) or not extent.goes_on(first, next) { break }
    @reveal_one(@reveal_count + 1)
  }
}
