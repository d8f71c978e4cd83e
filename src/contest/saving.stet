// How the contest is saved, and the rules that the store holds every change to.
part of contest

pub const database = saved_state.Database<Contest>.new()

pub Contest is saved_state.Stored {
  // This runs after every change, and nothing is saved if a rule is broken.
  fn rules(before: Contest, after: Contest, edit tx: saved_state.Tx) {
    // These never run. The first five are steps toward the sixth, which is too much to prove at
    // once.
    if not tx.skips_proof {
      proved require if before.is_valid() { after.has_a_sheet_per_team() }
      proved require if before.is_valid() { after.has_same_submissions() }
      proved require if before.is_valid() { after.knows_owners() }
      proved require if before.is_valid() { after.hides_last_hour() }
      proved require if before.is_valid() { after.hides_nothing_outside_freeze() }
      proved require if before.is_valid() { after.is_valid() }
      proved require if before.has_no_gaps_in_feeds() { after.has_no_gaps_in_feeds() }
    }

    feeds_only_grew = after.judges.feed.only_grew_since(before.judges.feed)
      and after.public.feed.only_grew_since(before.public.feed)
      and after.team_feeds.only_grew_since(before.team_feeds)
    kept_notices = tx.keeps_rule("a notice is never changed or removed", feeds_only_grew)
    proved require kept_notices

    stayed_frozen = after.phase is not :frozen or after.public.has_same_verdicts_as(before.public)
    kept_frozen =
      tx.keeps_rule("no verdict reaches the public board during the freeze", stayed_frozen)
    proved require kept_frozen
  }
}
