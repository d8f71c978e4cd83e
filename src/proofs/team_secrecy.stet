// The proof that a team learns no more of other teams than a spectator does. Nothing here runs.
//
// It goes as in secrecy.stet, for two contests that differ only in what's hidden from one team. Its
// standings and its replies to FOLLOW are proved there.
import ../access { Viewer }
import ../contest { Command, Contest }
import ../protocol { Natural }
import ../reader { Reader, own_lines_agree }
import ./secrecy { outcome }
import ../terms { TeamId }

spec fn look_alike_to(team: TeamId, one: Contest, other: Contest) -> Bool {
  one.looks_like(other)
    and one.judges.sheet_if_any(team) == other.judges.sheet_if_any(team)
    and one.team_feeds.agree_on(team, other.team_feeds)
}

// ## Commands

// A hidden verdict on another team's submission leaves no trace, not even that there was one.
pub fn rivals_verdict_leaves_no_trace(
  edit contest: Contest,
  command: Command,
  team: TeamId,
) -> ProofOnly<Bool> fails nothing {
  proved require contest.phase is :frozen | :ceremony
  proved require command is :judge(id, _) | :rejudge(id, _, _) and contest.owner_of(id) != team
  claim result

  before = copy contest
  _ = outcome(() => contest.apply(command))
  proof_only(look_alike_to(team, contest, before))
}

// A hidden verdict on its own submission tells it the same in both contests.
pub fn own_verdict_tells_nothing_of_rivals(
  edit one: Contest,
  edit other: Contest,
  command: Command,
  team: TeamId,
) -> ProofOnly<Bool> fails nothing {
  proved require look_alike_to(team, one, other), one.phase is :frozen | :ceremony
  proved require command is :judge(id, _) | :rejudge(id, _, _) and one.owner_of(id) == team
  claim result

  outcomes = (outcome(() => one.apply(command)), outcome(() => other.apply(command)))
  prove outcomes.0 == outcomes.1 and one.looks_like(other)
  prove one.judges.sheet_if_any(team)?.submissions
      == other.judges.sheet_if_any(team)?.submissions by {
    cases command
  }

  prove one.judges.sheet_if_any(team) == other.judges.sheet_if_any(team)
  prove one.team_feeds.count(team) == other.team_feeds.count(team) by { cases command }
  prove every number: Int {
    one.team_feeds.get(team, number) == other.team_feeds.get(team, number)
  } by {
    cases command
  }

  prove one.team_feeds.agree_on(team, other.team_feeds) by { cases command }
  proof_only(outcomes.0 == outcomes.1 and look_alike_to(team, one, other))
}

// So does any other command, short of a reveal.
pub fn commands_tell_nothing_of_rivals(
  edit one: Contest,
  edit other: Contest,
  command: Command,
  team: TeamId,
) -> ProofOnly<Bool> fails nothing {
  proved require look_alike_to(team, one, other)
  proved require command is not :judge(_, _)
    | :rejudge(_, _, _)
    | :reveal_one(_)
    | :reveal_run(_, _)
  claim result

  outcomes = (outcome(() => one.apply(command)), outcome(() => other.apply(command)))
  prove outcomes.0 == outcomes.1 and one.looks_like(other) by { cases command }
  prove one.judges.sheet_if_any(team)?.submissions
      == other.judges.sheet_if_any(team)?.submissions by {
    cases command
  }

  proof_only(outcomes.0 == outcomes.1 and look_alike_to(team, one, other))
}

// ## What a team is sent

// The reply to LOGIN says whether the team's feed has reached a number.
pub fn same_login(one: Contest, other: Contest, team: TeamId, after: Natural) -> ProofOnly<Bool>
    fails nothing {
  proved require look_alike_to(team, one, other)
  claim result

  reader = outcome(() => Reader.logged_in(one, :team(team), after))
  twin = outcome(() => Reader.logged_in(other, :team(team), after))
  proof_only(identical(reader, twin))
}

pub fn same_team_notices(
  one: Contest,
  other: Contest,
  team: TeamId,
  take reader: Reader,
) -> ProofOnly<Bool> fails nothing {
  proved require look_alike_to(team, one, other), reader.viewer == Viewer.team(team)
  claim result

  if reader.is_behind(one) != reader.is_behind(other) { return proof_only(false) }
  spec after = reader.own_position
  var twin = copy reader
  lines = reader.read_on(one)
  twin_lines = twin.read_on(other)
  proof own_lines_agree(
    one.team_feeds, other.team_feeds, team, one.roster, after, reader.own_position,
  )
  proof_only(lines == twin_lines and identical(reader, twin))
}
