// The command that sets the medals, and when the teams' places are announced.
part of contest

fn Contest.set_medals(edit self, medals: Medals, ordinal: Ordinal) {
  if @format is none { fail Refusal.not_started }
  conflict = Refusal.already_set(@medal_changes, @medals)
  if not is_new_change(ordinal, @medal_changes, medals == @medals, conflict) { return }
  @medals = medals
  @medal_changes = ordinal
  @update_final_places()
}

// Once the standings are final, every team is settled.
fn Contest.update_final_places(edit self) {
  // It only announces places, by the public scores, and does nothing in any other phase.
  claim @has_only_placed_since(old self) and @has_placed_by(old self, @public.score_list())
  claim @phase is :final or identical(self, old self)

  if @phase is :final { @announce_places_below(0) }
}

// The teams below this public rank are settled. It's 0 once nothing is hidden.
fn Contest.last_rank_in_doubt(self) -> Int {
  claim @is_settled_below(result)
  claim (result == 0) == @public.has_equal_sheets(@judges)

  (public, judges) = (@public.all_sheets(), @judges.all_sheets())
  prove ceremony.scores_on(public) == @public.score_list()
  prove ceremony.scores_on(judges) == @judges.score_list()
  ceremony.last_rank_in_doubt(public, judges)
}

fn Contest.announce_places_below(edit self, last_rank_in_doubt: Int) {
  // The places go by the public scores, and are the true ones if those teams are settled.
  claim @has_only_placed_since(old self) and @has_placed_by(old self, @public.score_list())
  claim if (old self).is_settled_below(last_rank_in_doubt) {
    @has_placed_by(old self, @judges.score_list())
  }

  notices = awards.update_places(edit @placings, @public.scores(), @medals, last_rank_in_doubt)
  @judges.announce_all(notices)
  @public.announce_all(notices)
}
