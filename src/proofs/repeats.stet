// The proof that a command is safe to send again, however late. Nothing here runs.
//
// A command that has been accepted is spent. It stays so after any other command, and a spent
// command changes nothing.
import ../contest { Command, Contest }

// A refused command isn't saved, so `meanwhile` only has to cover those that are accepted.
pub fn late_repeat_changes_nothing(
  edit contest: Contest,
  command: Command,
  meanwhile: [Command],
) -> ProofOnly<Bool> fails nothing {
  proved require contest.is_valid()
  claim result

  spend(edit contest, command) catch _ { return proof_only(true) }
  for other in meanwhile {
    // It stays spent, whatever else the judges send.
    invariant is_spent(contest, command)

    apply_other(edit contest, other, command) catch _ { return proof_only(true) }
  }

  before = copy contest
  repeat(edit contest, command) catch _ { return proof_only(true) }
  proof_only(identical(contest, before))
}

spec fn is_spent(contest: Contest, command: Command) -> Bool {
  match command {
    :start(_) => contest.format is not none
    :add_team(name) => contest.roster.find(name) is not none
    :submit(_, id, _, _) => contest.owner_of(id) is not none
    :judge(id, _) => contest.owner_of(id) is some(team)
      and contest.judges.sheet_if_any(team) is some(sheet)
      and every each in sheet.submissions { each.id != id or each.verdict is not none }
    // One that found its verdict already there wasn't counted, but the next change will be.
    :rejudge(id, verdict, ordinal) => contest.owner_of(id) is some(team)
      and contest.judges.sheet_if_any(team) is some(sheet)
      and (ordinal <= contest.team_feeds.rejudgments_of(team, id)
        or (ordinal == contest.team_feeds.rejudgments_of(team, id) + 1
          and every each in sheet.submissions { each.id != id or each.verdict == verdict }))
    :set_medals(medals, ordinal) => ordinal <= contest.medal_changes
      or (ordinal == contest.medal_changes + 1 and medals == contest.medals)
    :freeze => contest.phase is not :open
    :end => contest.phase is :ceremony | :final
    :reveal_one(ordinal) | :reveal_run(ordinal, _) => ordinal <= contest.reveal_count
  }
}

fn spend(edit contest: Contest, command: Command) {
  proved require contest.is_valid()
  claim if succeeds { is_spent(contest, command) }

  contest.apply(command)
}

fn apply_other(edit contest: Contest, other: Command, spent: Command) {
  claim if succeeds and is_spent(old contest, spent) { is_spent(contest, spent) } by { cases other }

  contest.apply(other)
}

fn repeat(edit contest: Contest, command: Command) {
  claim if succeeds and is_spent(old contest, command) { identical(contest, old contest) }

  contest.apply(command)
}
