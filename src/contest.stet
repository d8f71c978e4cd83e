// The saved contest, and the commands that judges can give it. The parts in contest/ carry those
// out. Nothing here waits or knows about connections.
part contest/places
part contest/reveals
part contest/saving
part contest/setup
part contest/verdicts
part proofs/effects
part proofs/invariants
part proofs/runs

import server/saved_state
import server/store
import ./awards { Placing }
import ./board { Board }
import ./ceremony { Extent, Upcoming }
import ./feeds { TeamFeeds }
import ./notices { Notice }
import ./ranking { rank_among }
import ./roster { Roster }
import ./scoring { Score, Submission }
import ./terms {
  Format, Medals, Minute, Name, Phase, Problem, Refusal, SubmissionId, TeamId, Verdict,
}

// Both boards have every submission. The only difference is that the public one isn't told a hidden
// verdict, so it still has that submission as pending, or with its verdict from before the freeze.
pub type Contest {
  pub readonly format: Format? = none,
  pub readonly phase: Phase = :open,
  pub readonly reveal_count: Size = 0,
  pub readonly medals: Medals = Medals {},
  pub readonly medal_changes: Size = 0,
  pub readonly roster: Roster = Roster(),
  owners: store.Table<SubmissionId, TeamId> = store.Table(),
  pub readonly judges: Board = Board(),
  pub readonly public: Board = Board(),
  pub readonly team_feeds: TeamFeeds = TeamFeeds(),

  // What each team's latest PLACE said.
  placings: store.Table<TeamId, Placing> = store.Table(),
}

pub Contest is store.Tables { reveal_count as "steps_revealed" }

pub fn Contest.new() -> Contest { Contest {} }

// The n of a command that asks for the nth reveal, the nth change of the medals or a submission's
// nth rejudgment. With it, a command that's sent twice can't take effect twice.
pub type Ordinal = Int where it >= 1

// Decides a rejudgment or a change of the medals, where `count` such changes have been made. One
// that asks for what's already there is accepted, but isn't new, so it doesn't use up its ordinal.
// Fails with `conflict` if a different change has had that ordinal.
fn is_new_change(
  ordinal: Ordinal,
  count: Int,
  is_already_so: Bool,
  take conflict: Refusal,
) -> Bool {
  if ordinal > count + 1 { fail Refusal.out_of_order }
  if is_already_so { return false }
  if ordinal <= count { fail conflict }
  true
}

// What a judge can publish. Repeating a command changes nothing, however late, so a judge who got
// no reply can safely send it again.
pub type Command =
  | start(Format)
  | add_team(Name)
  | submit(team: Name, id: SubmissionId, problem: Problem, minute: Minute)
  | judge(SubmissionId, Verdict)
  | rejudge(SubmissionId, Verdict, Ordinal)
  | set_medals(Medals, Ordinal)
  | freeze
  | end
  | reveal_one(Ordinal)
  | reveal_run(Ordinal, Extent)

// If this fails, discard the contest, as the store does, since it may be partly changed.
pub fn Contest.apply(edit self, command: Command) {
  // The proofs about secrecy, repeats and the teams' feeds start from this.
  claim @has_judged_as_told(old self, command, succeeds) by { cases command }

  // `rules` asks for this, and it's far quicker to prove a command at a time.
  claim if succeeds { @has_kept_the_rules_since(old self) } by { cases command }

  match command {
    :start(format) => @start(format)
    :add_team(name) => @add_team(name)
    :submit(team, id, problem, minute) => @submit(team, Submission { id, problem, minute })
    :judge(id, verdict) => @judge(id, verdict)
    :rejudge(id, verdict, ordinal) => @rejudge(id, verdict, ordinal)
    :set_medals(medals, ordinal) => @set_medals(medals, ordinal)
    :freeze => @freeze()
    :end => @end()
    :reveal_one(ordinal) => @reveal_one(ordinal)
    :reveal_run(ordinal, extent) => @reveal_run(ordinal, extent)
  }
}

// The reply to a command that has just been applied.
pub fn Contest.reply_to(self, command: Command) -> Text {
  if command is :reveal_run(_, _) { "OK {@reveal_count}\n" } else { "OK\n" }
}

fn Contest.announce(edit self, notice: Notice) {
  proved require notice is not :ranked(_, _)

  @judges.announce(notice)
  @public.announce(notice)
}

fn Contest.enter(edit self, phase: Phase) {
  @phase = phase
  @announce(:entered(phase))
}
