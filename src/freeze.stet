// The proof of when the freeze begins and ends. Nothing here runs.
//
// It names the phases and the hour itself, so a slip in `has_ended` or `frozen_minutes` can't
// change it too.
import ./contest { Command, Contest }

// FREEZE, or a new submission from the last hour, freezes an open contest, and nothing else does.
// Only END leaves the freeze, only a reveal ends the ceremony, and no phase comes back.
pub fn phases_follow_in_order(edit contest: Contest, command: Command) -> ProofOnly<Bool>
    fails nothing {
  claim result

  before = copy contest
  contest.apply(command) catch _ { return proof_only(true) }
  spec begins_freeze = command is :freeze
    or (command is :submit(_, id, _, minute)
      and before.owner_of(id) is none
      and before.is_in_last_hour(minute))
  proof_only(
    match (before.phase, command) {
      (:open, _) if begins_freeze => contest.phase is :frozen
      (:open | :frozen, :end) => contest.phase is :ceremony
      (:ceremony, :reveal_step(_)) => contest.phase is :ceremony | :final
      else => contest.phase == before.phase
    }
  )
}
