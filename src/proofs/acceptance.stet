// The proofs that a valid command isn't refused, and has its effect. Nothing here runs.
//
// The other proofs would all hold of a server that refused everything.
import ../board { Board }
import ../ceremony { Extent }
import ../contest { Command, Contest, Ordinal }
import ../notices { Notice }
import ../scoring { Submission }
import ../terms { Format, Medals, Minute, Name, Problem, SubmissionId, TeamId, Verdict }

pub fn accepts(edit contest: Contest, command: Command) -> Bool {
  contest.apply(command) catch _ { return false }
  true
}

pub spec fn submissions_on(board: Board, team: TeamId) -> [Submission] {
  sheet = board.sheet_if_any(team) else return []
  sheet.submissions
}

pub fn first_format_is_accepted(edit contest: Contest, format: Format) -> Bool fails nothing {
  proved require contest.format is none
  claim result

  accepts(edit contest, :start(format)) and contest.format == format
}

pub fn new_team_is_accepted(edit contest: Contest, name: Name) -> Bool fails nothing {
  proved require contest.phase is :open | :frozen, contest.roster.size() < 1_000
  claim result

  accepts(edit contest, :add_team(name)) and contest.roster.find(name) is not none
}

// Until the first reveal, whether or not END has come. Both boards then have it as pending. One
// from the last hour has to wait for FREEZE or END.
pub fn new_submission_is_accepted(
  edit contest: Contest,
  name: Name,
  id: SubmissionId,
  problem: Problem,
  minute: Minute,
) -> ProofOnly<Bool> fails nothing {
  proved require contest.is_valid(), contest.owner_of(id) is none
  proved require contest.phase is :open | :frozen
    or (contest.phase is :ceremony and contest.reveal_count == 0)
  proved require contest.format is some(format)
    and problem < format.problems
    and minute < format.minutes
  proved require contest.phase is not :open or not contest.is_in_last_hour(minute)
  claim result

  team = contest.roster.find(name) else return proof_only(true)
  if contest.judges.sheet(team).submissions.size >= 1_000 { return proof_only(true) }
  before = copy contest
  if not accepts(edit contest, :submit(name, id, problem, minute)) { return proof_only(false) }
  pending = Submission { id, problem, minute, verdict: none }
  proof_only(
    submissions_on(contest.judges, team) == submissions_on(before.judges, team) + [pending]
      and submissions_on(contest.public, team) == submissions_on(before.public, team) + [pending]
  )
}

// In any phase, a pending submission can be judged, and any other can be rejudged with the next
// number. The judges' board then has the new verdict, and it's the next notice in its team's feed.
// Outside the freeze and the ceremony, the public feed tells it too.
pub fn new_verdict_is_accepted(
  edit contest: Contest,
  team: TeamId,
  at: Size,
  verdict: Verdict,
) -> ProofOnly<Bool> fails nothing {
  proved require contest.is_valid()
  proved require submissions_on(contest.judges, team).get(at) is some(was)
    and was.verdict != verdict
  claim result

  before = copy contest
  next_own = before.team_feeds.size(team) + 1
  was = before.judges.sheet(team).submissions[at]
  command: Command = if was.verdict is none {
    :judge(was.id, verdict)
  } else {
    :rejudge(was.id, verdict, before.team_feeds.rejudgment_count(team, was.id) + 1)
  }

  prove before.owner_of(was.id) == team
  if not accepts(edit contest, command) { return proof_only(false) }

  prove before.judges.verdict_on(team, was.id) == was.verdict
  prove submissions_on(before.judges, team).find_where(each => each.id == was.id) == at
  notice = Notice.judged(team, was, verdict)
  prove contest.judges.feed.get(before.judges.feed.size() + 1) == notice
  prove if before.phase is :open | :final {
    contest.public.feed.get(before.public.feed.size() + 1) == notice
  }

  prove contest.team_feeds.get(team, next_own) == notice
  prove submissions_on(contest.judges, team)
    == submissions_on(before.judges, team).with_item_at(at, Submission { ..was, verdict })
  proof_only(
    submissions_on(contest.judges, team)
        == submissions_on(before.judges, team).with_item_at(at, Submission { ..was, verdict })
      and contest.judges.feed.get(before.judges.feed.size() + 1) == notice
      and contest.team_feeds.get(team, next_own) == notice
      and (before.phase is :frozen | :ceremony
        or contest.public.feed.get(before.public.feed.size() + 1) == notice)
  )
}

// In any phase, the medals can be changed with the next number.
pub fn new_medals_are_accepted(edit contest: Contest, medals: Medals, ordinal: Ordinal) -> Bool
    fails nothing {
  proved require contest.format is not none,
    medals != contest.medals,
    ordinal == contest.medal_changes + 1
  claim result

  accepts(edit contest, :set_medals(medals, ordinal))
    and contest.medals == medals
    and contest.medal_changes == ordinal
}

// phases.stet says which phase follows.
pub fn freeze_and_end_are_accepted(edit contest: Contest, command: Command) -> Bool fails nothing {
  proved require contest.format is not none, command is :freeze | :end
  claim result

  accepts(edit contest, command)
}

// reveals.stet says what it releases.
pub fn next_reveal_is_accepted(edit contest: Contest, ordinal: Ordinal) -> Bool fails nothing {
  proved require contest.phase is :ceremony, ordinal == contest.reveal_count + 1
  proved require every team: TeamId {
    every each in submissions_on(contest.judges, team) { each.verdict is not none }
  }

  claim result

  accepts(edit contest, :reveal_one(ordinal)) and contest.reveal_count == ordinal
}

// So is a run that begins with it, unless it has already reached its rank. runs.stet says what it
// releases.
pub fn next_run_is_accepted(edit contest: Contest, ordinal: Ordinal, extent: Extent) -> Bool
    fails nothing {
  proved require contest.phase is :ceremony, ordinal == contest.reveal_count + 1
  proved require every team: TeamId {
    every each in submissions_on(contest.judges, team) { each.verdict is not none }
  }

  proved require not contest.has_reached(extent)
  claim result

  accepts(edit contest, :reveal_run(ordinal, extent)) and contest.reveal_count >= ordinal
}
