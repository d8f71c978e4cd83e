// The proof that the freeze gives nothing away. Nothing here runs.
//
// Take two contests that differ only in what's hidden. They still do after any command that doesn't
// release a verdict, and a spectator is sent the same bytes from both.
import ../contest { Command, Contest }
import ../protocol { Natural, Topic }
import ../reader { Reader }
import ../terms { Refusal }

pub type Outcome<T> = done(T) | refused(Refusal)

pub fn outcome<T>(attempt: fn() -> T fails Refusal) -> Outcome<T> {
  :done(attempt() catch reason { return :refused(reason) })
}

// ## Commands

// A hidden verdict or rejudgment leaves no trace on the public side, not even that there was one.
pub fn hidden_verdict_leaves_no_trace(edit contest: Contest, command: Command) -> ProofOnly<Bool>
    fails nothing {
  claim result

  if contest.phase is not :frozen | :ceremony { return proof_only(true) }
  if command is not :judge(_, _) | :rejudge(_, _, _) { return proof_only(true) }
  before = copy contest
  _ = outcome(() => contest.apply(command))
  proof_only(contest.looks_like(before))
}

// Any other command, short of a reveal, is accepted or refused in both contests, and has the same
// effect on the public side.
pub fn commands_ignore_hidden_verdicts(
  edit one: Contest,
  edit other: Contest,
  command: Command,
) -> ProofOnly<Bool> fails nothing {
  proved require one.looks_like(other)
  claim result

  if command is :judge(_, _) | :rejudge(_, _, _) | :reveal_one(_) | :reveal_run(_, _) {
    return proof_only(true)
  }

  outcomes = (outcome(() => one.apply(command)), outcome(() => other.apply(command)))
  proof_only(outcomes.0 == outcomes.1 and one.looks_like(other))
}

// ## What a spectator is sent

// These three hold for a team as well.
pub fn same_standings(one: Contest, other: Contest, reader: Reader) -> ProofOnly<Bool>
    fails nothing {
  proved require one.looks_like(other), reader.viewer is not :judge
  claim result

  (shown, twin) = (reader.standings(one), reader.standings(other))
  proof_only(identical(shown, twin))
}

pub fn no_looking_ahead(contest: Contest, reader: Reader) -> Bool fails nothing {
  proved require reader.viewer is not :judge
  claim result

  outcome(() => reader.look_ahead(contest)) is :refused(:judges_only)
}

pub fn same_subscription(
  one: Contest,
  other: Contest,
  take reader: Reader,
  after: Natural?,
  topics: [Topic],
) -> ProofOnly<Bool> fails nothing {
  proved require one.looks_like(other), reader.viewer is not :judge
  claim result

  var twin = copy reader
  reply = outcome(() => reader.follow(one, after, topics))
  twin_reply = outcome(() => twin.follow(other, after, topics))
  proof_only(reply == twin_reply and identical(reader, twin))
}

pub fn same_notices(one: Contest, other: Contest, take spectator: Reader) -> ProofOnly<Bool>
    fails nothing {
  proved require one.looks_like(other), spectator.viewer is :spectator
  claim result

  if spectator.is_behind(one) != spectator.is_behind(other) { return proof_only(false) }
  var twin = copy spectator
  lines = spectator.read_on(one)
  twin_lines = twin.read_on(other)
  proof_only(lines == twin_lines and identical(spectator, twin))
}
