// The proofs that a command is safe to send again. Nothing here runs.
import ../contest { Command, Contest }
import ../terms { TeamId }
import ./acceptance { accepts, submissions_on }

// ## At once

// A judge who got no reply can send any command again. It's accepted, and changes nothing more.
pub fn repeat_changes_nothing(edit contest: Contest, command: Command) -> ProofOnly<Bool>
    fails nothing {
  proved require contest.is_valid()
  claim result

  if not accepts(edit contest, command) { return proof_only(true) }
  once = copy contest
  is_accepted = accepts(edit contest, command)
  prove if command is :reveal_one(_) | :reveal_run(_, _) {
    is_accepted and identical(contest, once)
  }

  prove if command is :set_medals(_, _) { is_accepted and identical(contest, once) }
  prove if command is :start(_) | :add_team(_) | :freeze | :end {
    is_accepted and identical(contest, once)
  }

  prove if command is :submit(_, _, _, _) { is_accepted and identical(contest, once) }
  prove if command is :judge(_, _) { is_accepted and identical(contest, once) }
  prove if command is :rejudge(_, _, _) { is_accepted and identical(contest, once) }
  proof_only(is_accepted and identical(contest, once))
}

// ## However late

// A command that has been accepted is spent. It stays so after any other command, and a spent
// command changes nothing.
//
// A refused command isn't saved, so `meanwhile` only has to cover those that are accepted.
pub fn late_repeat_changes_nothing(
  edit contest: Contest,
  command: Command,
  meanwhile: [Command],
) -> ProofOnly<Bool> fails nothing {
  proved require contest.is_valid()
  claim result

  spend(edit contest, command) catch _ { return proof_only(true) }
  for other in meanwhile {
    // It stays spent, whatever else the judges send.
    invariant is_spent(contest, command)

    apply_other(edit contest, other, command) catch _ { return proof_only(true) }
  }

  before = copy contest
  repeat(edit contest, command) catch _ { return proof_only(true) }
  proof_only(identical(contest, before))
}

spec fn is_spent(contest: Contest, command: Command) -> Bool {
  match command {
    :start(_) => contest.format is not none
    :add_team(name) => contest.roster.find(name) is not none
    :submit(_, id, _, _) => contest.owner_of(id) is not none
    :judge(id, _) => contest.owner_of(id) is some(team)
      and contest.judges.sheet_if_any(team) is some(sheet)
      and every each in sheet.submissions { each.id != id or each.verdict is not none }
    // One that found its verdict already there wasn't counted, but the next change will be.
    :rejudge(id, verdict, ordinal) => contest.owner_of(id) is some(team)
      and contest.judges.sheet_if_any(team) is some(sheet)
      and (ordinal <= contest.team_feeds.rejudgments_of(team, id)
        or (ordinal == contest.team_feeds.rejudgments_of(team, id) + 1
          and every each in sheet.submissions { each.id != id or each.verdict == verdict }))
    :set_medals(medals, ordinal) => ordinal <= contest.medal_changes
      or (ordinal == contest.medal_changes + 1 and medals == contest.medals)
    :freeze => contest.phase is not :open
    :end => contest.phase is :ceremony | :final
    :reveal_one(ordinal) | :reveal_run(ordinal, _) => ordinal <= contest.reveal_count
  }
}

fn spend(edit contest: Contest, command: Command) {
  proved require contest.is_valid()
  claim if succeeds { is_spent(contest, command) }

  contest.apply(command)
}

fn apply_other(edit contest: Contest, other: Command, spent: Command) {
  claim if succeeds and is_spent(old contest, spent) { is_spent(contest, spent) } by { cases other }

  contest.apply(other)
}

fn repeat(edit contest: Contest, command: Command) {
  claim if succeeds and is_spent(old contest, command) { identical(contest, old contest) }

  contest.apply(command)
}

// ## The count that a rejudgment's ordinal is compared with

// A submission's count goes up by one when its verdict is replaced, and at no other time.
pub fn rejudgments_are_counted(
  edit contest: Contest,
  command: Command,
  team: TeamId,
  at: Size,
) -> ProofOnly<Bool> fails nothing {
  proved require contest.is_valid(), at < submissions_on(contest.judges, team).size
  claim result

  spec before = contest
  was = copy contest.judges.sheet(team).submissions[at]
  count = contest.team_feeds.rejudgment_count(team, was.id)
  if not accepts(edit contest, command) { return proof_only(true) }
  now = contest.judges.sheet(team).submissions[at]
  is_replaced = was.verdict is not none and now.verdict != was.verdict
  prove before.owner_of(was.id) == team
  prove submissions_on(before.judges, team).find_where(each => each.id == was.id) == at
  prove before.judges.verdict_on(team, was.id) == was.verdict
  prove if command is not :judge(_, _) | :rejudge(_, _, _) { now.verdict == was.verdict } by {
    cases command
  }

  prove if command is :judge(id, _) | :rejudge(id, _, _) and id != was.id {
    now.verdict == was.verdict
  } by {
    cases command
  }

  prove if command is :judge(id, _) | :rejudge(id, _, _) and id != was.id {
    contest.team_feeds.rejudgments_of(team, was.id) == count
  } by {
    cases command
  }

  prove if command is :judge(id, verdict) | :rejudge(id, verdict, _) and id == was.id {
    now.verdict == verdict
  }

  prove contest.team_feeds.rejudgments_of(team, was.id)
      == if is_replaced { count + 1 } else { count } by {
    cases command
  }

  proof_only(
    contest.team_feeds.rejudgments_of(team, was.id) == if is_replaced { count + 1 } else { count }
  )
}
