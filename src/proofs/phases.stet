// The proofs of when the freeze begins and ends. Nothing here runs.
//
// They name the phases themselves, so a slip in `has_ended` can't change them too.
import ../contest { Command, Contest }

// FREEZE freezes an open contest, and nothing else does. Only END leaves the freeze, only a reveal
// ends the ceremony, and no phase comes back. So no submission ever changes the phase.
pub fn phases_follow_in_order(edit contest: Contest, command: Command) -> Bool fails nothing {
  claim result

  before = contest.phase
  contest.apply(command) catch _ { return true }
  match (before, command) {
    (:open, :freeze) => contest.phase is :frozen
    (:open | :frozen, :end) => contest.phase is :ceremony
    (:ceremony, :reveal_one(_) | :reveal_run(_, _)) => contest.phase is :ceremony | :final
    else => contest.phase == before
  }
}

// The harm of an early freeze is that the public stops hearing verdicts. Whatever the judges send,
// short of FREEZE or END, an open contest goes on showing the public all that they see.
pub fn nothing_is_hidden_unasked(edit contest: Contest, command: Command) -> ProofOnly<Bool>
    fails nothing {
  proved require contest.is_valid(), contest.phase is :open, command is not :freeze | :end
  claim result

  contest.apply(command) catch _ { return proof_only(true) }
  proof_only(
    contest.phase is :open and every team: Int {
      contest.public.sheet_if_any(team) == contest.judges.sheet_if_any(team)
    }
  )
}
