// The saved contest, and what judges can do to it. Nothing here waits or knows about connections.
part contest/saving, contest/setup, contest/verdicts, effects, invariants, runs

import server/saved_state
import server/store
import ./awards { Placing }
import ./board { Board }
import ./ceremony { Extent, Upcoming }
import ./feeds { TeamFeeds }
import ./notices { Notice }
import ./ranking { rank_among }
import ./roster { Roster }
import ./scoring { Score, Submission }
import ./terms {
  Format, Medals, Minute, Name, Phase, Problem, Refusal, SubmissionId, TeamId, Verdict,
}

const max_reveals_per_run = 1_000

// Both boards have every submission. The only difference is that the public one isn't told a hidden
// verdict, so it still has that submission as pending, or with its verdict from before the freeze.
pub type Contest {
  pub readonly format: Format? = none,
  pub readonly phase: Phase = :open,
  pub readonly reveal_count: Size = 0,
  pub readonly medals: Medals = Medals {},
  pub readonly medal_changes: Size = 0,
  pub readonly roster: Roster = Roster(),
  owners: store.Table<SubmissionId, TeamId> = store.Table(),
  pub readonly judges: Board = Board(),
  pub readonly public: Board = Board(),
  pub readonly team_feeds: TeamFeeds = TeamFeeds(),

  // What each team's latest PLACE said.
  placings: store.Table<TeamId, Placing> = store.Table(),
}

pub Contest is store.Tables { reveal_count as "steps_revealed" }

pub fn Contest.new() -> Contest { Contest {} }

// The contests are the same in all but the judges' board and the teams' private feeds.
pub spec fn Contest.looks_like(self, other: Contest) -> Bool {
  identical(self, Contest { ..other, judges: @judges, team_feeds: @team_feeds })
}

// The n of a command that asks for the nth reveal, the nth change of the medals or a submission's
// nth rejudgment. With it, a command that's sent twice can't take effect twice.
pub type Ordinal = Int where it >= 1

// Decides a rejudgment or a change of the medals, where `count` such changes have been made. One
// that asks for what's already there is accepted, but isn't new, so it doesn't use up its ordinal.
// Fails with `conflict` if a different change has had that ordinal.
fn is_new_change(
  ordinal: Ordinal,
  count: Int,
  is_already_so: Bool,
  take conflict: Refusal,
) -> Bool {
  if ordinal > count + 1 { fail Refusal.out_of_order }
  if is_already_so { return false }
  if ordinal <= count { fail conflict }
  true
}

// What a judge can publish. Repeating a command changes nothing, however late, so a judge who got
// no reply can safely send it again.
pub type Command =
  | start(Format)
  | add_team(Name)
  | submit(team: Name, id: SubmissionId, problem: Problem, minute: Minute)
  | judge(SubmissionId, Verdict)
  | rejudge(SubmissionId, Verdict, Ordinal)
  | set_medals(Medals, Ordinal)
  | freeze
  | end
  | reveal_one(Ordinal)
  | reveal_run(Ordinal, Extent)

// If this fails, discard the contest, as the store does, since it may be partly changed.
pub fn Contest.apply(edit self, command: Command) {
  // Only a verdict or a rejudgment goes into a team's own feed.
  claim command is :judge(_, _) | :rejudge(_, _, _) or identical(@team_feeds, old @team_feeds)

  // A verdict or a rejudgment takes effect unless it's refused, or the submission already has it.
  claim if command is :judge(id, verdict) | :rejudge(id, verdict, _) {
    if succeeds
        and (old self).owner_of(id) is some(team)
        and (old @judges).verdict_on(team, id) != verdict {
      @has_given_verdict(old self, team, id, verdict) and @has_told_team_since(old self, team, id)
    } else {
      identical(self, old self)
    }
  } by {
    cases command
  }

  // `rules` asks for these, and they're far quicker to prove a command at a time.
  claim if succeeds and (old self).is_valid() { @has_a_sheet_per_team() } by { cases command }
  claim if succeeds and (old self).is_valid() { @has_same_submissions() } by { cases command }
  claim if succeeds and (old self).is_valid() { @knows_owners() } by { cases command }
  claim if succeeds {
    @judges.feed.has_kept(old @judges.feed) and @public.feed.has_kept(old @public.feed)
  } by {
    cases command
  }

  claim if succeeds and @phase is :frozen { @public.keeps_verdicts_of(old @public) } by {
    cases command
  }

  claim if succeeds { @team_feeds.has_kept(old @team_feeds) } by { cases command }
  claim if succeeds and (old self).is_valid() { @hides_last_hour() } by { cases command }
  claim if succeeds and (old self).is_valid() { @hides_nothing_outside_freeze() } by {
    cases command
  }

  claim if succeeds and (old self).has_no_gaps_in_feeds() { @has_no_gaps_in_feeds() } by {
    cases command
  }

  match command {
    :start(format) => @start(format)
    :add_team(name) => @add_team(name)
    :submit(team, id, problem, minute) => @submit(team, Submission { id, problem, minute })
    :judge(id, verdict) => @judge(id, verdict)
    :rejudge(id, verdict, ordinal) => @rejudge(id, verdict, ordinal)
    :set_medals(medals, ordinal) => @set_medals(medals, ordinal)
    :freeze => @freeze()
    :end => @end()
    :reveal_one(ordinal) => @reveal_one(ordinal)
    :reveal_run(ordinal, extent) => @reveal_run(ordinal, extent)
  }
}

// The reply to a command that has just been applied.
pub fn Contest.reply_to(self, command: Command) -> Text {
  if command is :reveal_run(_, _) { "OK {@reveal_count}\n" } else { "OK\n" }
}

fn Contest.announce(edit self, notice: Notice) {
  proved require notice is not :ranked(_, _)

  @judges.announce(notice)
  @public.announce(notice)
}

fn Contest.enter(edit self, phase: Phase) {
  @phase = phase
  @announce(:entered(phase))
}

fn Contest.set_medals(edit self, medals: Medals, ordinal: Ordinal) {
  if @format is none { fail Refusal.not_started }
  conflict = Refusal.already_set(@medal_changes, @medals)
  if not is_new_change(ordinal, @medal_changes, medals == @medals, conflict) { return }
  @medals = medals
  @medal_changes = ordinal
  @update_final_places()
}

// Fails unless that reveal can be made now.
pub fn Contest.check_reveal(self, ordinal: Ordinal) {
  match @phase {
    :open | :frozen => fail Refusal.not_ended
    :final => fail Refusal.all_revealed
    :ceremony => {}
  }

  if ordinal != @reveal_count + 1 { fail Refusal.out_of_order }

  // Otherwise the ceremony could pass over a team whose result isn't in yet.
  if @judges.all_sheets().any(sheet => sheet.has_pending()) { fail Refusal.still_judging([]) }
}

fn Contest.reveal_one(edit self, ordinal: Ordinal) {
  claim if (old self).may_reveal(ordinal) { succeeds }
  claim if ordinal <= old @reveal_count { succeeds and identical(self, old self) }
  claim if succeeds and ordinal > old @reveal_count { @reveal_count == ordinal }
  claim if succeeds { @has_placed_by(old self, @judges.score_list()) }
  claim if succeeds and ordinal > old @reveal_count and (old self).upcoming() is some(next) {
    @has_told_result_since(old self, next.team)
  }

  claim if succeeds and ordinal > old @reveal_count and (old self).upcoming() is none {
    @public.differs_only_in_feed(old @public)
  }

  claim if succeeds and ordinal > old @reveal_count { @has_only_revealed_since(old self) }

  if ordinal <= @reveal_count { return }
  @check_reveal(ordinal)
  @reveal_count = ordinal
  if @upcoming() is some(next) { @release(next) }
  @announce_places_below(@last_rank_in_doubt())
  if @upcoming() is none { @enter(:final) }
  prove @phase is :ceremony or (@phase is :final and @public.has_equal_sheets(@judges))
  prove @judges.differs_only_in_feed(old @judges)
  prove @judges.feed.has_kept(old @judges.feed)
  prove @public.feed.has_kept(old @public.feed)
  prove if (old self).has_a_sheet_per_team() { @has_a_sheet_per_team() }
  prove if (old self).has_same_submissions() { @has_same_submissions() }
}

fn Contest.reveal_run(edit self, ordinal: Ordinal, extent: Extent) {
  claim if (old self).may_reveal(ordinal) { succeeds == not (old self).has_reached(extent) }
  claim if ordinal <= old @reveal_count { succeeds and identical(self, old self) }
  claim if succeeds and ordinal > old @reveal_count {
    @has_only_revealed_since(old self)
      and ordinal <= @reveal_count <= old @reveal_count + max_reveals_per_run
  }

  claim if succeeds {
    revealed_singly(old self, @reveal_count) is some(singly) and identical(self, singly)
  }

  // A run to a rank never releases a result of a team that then has that rank, or a better one.
  claim before Contest.reveal_one(contest, _) { not contest.has_reached(extent) }

  if ordinal <= @reveal_count { return }
  @check_reveal(ordinal)

  // If nothing is hidden, the run is the one reveal that makes the standings final.
  first = @upcoming() else return @reveal_one(ordinal)

  // A host who is hurrying up to the medals mustn't give one away by sending one run too many.
  if extent.stops_before(first) { fail Refusal.rank_reached }

  @reveal_one(ordinal)
  while @reveal_count - ordinal + 1 < max_reveals_per_run {
    invariant @has_only_revealed_since(old self)
    invariant ordinal <= @reveal_count <= old @reveal_count + max_reveals_per_run
    invariant revealed_singly(old self, @reveal_count) is some(singly) and identical(self, singly)

    if @upcoming() is not some(next) or not extent.goes_on(first, next) { break }
    @reveal_one(@reveal_count + 1)
  }
}

// What the next reveal would release. Returns none if nothing is hidden.
pub fn Contest.upcoming(self) -> Upcoming? {
  claim (result is none) == @public.has_equal_sheets(@judges)

  ceremony.upcoming(@public.all_sheets(), @judges.all_sheets())
}

fn Contest.last_rank_in_doubt(self) -> Int {
  claim @is_settled_below(result)

  (public, judges) = (@public.all_sheets(), @judges.all_sheets())
  prove ceremony.scores_on(public) == @public.score_list()
  prove ceremony.scores_on(judges) == @judges.score_list()
  ceremony.last_rank_in_doubt(public, judges)
}

fn Contest.release(edit self, next: Upcoming) {
  proved require @is_teams_next(next)
  claim @public.feed.has_no_new_place(old @public.feed)
  claim @has_told_result_since(old self, next.team)
  claim @public.feed.has_kept(old @public.feed) and @judges.feed.has_kept(old @judges.feed)
  claim if (old self).has_a_sheet_per_team() { @has_a_sheet_per_team() }
  claim if (old self).has_same_submissions() { @has_same_submissions() }

  verdict = next.submission.verdict else panic("a verdict is never withdrawn")
  @announce(:revealing(@reveal_count, next.team, next.submission.problem))
  @public.set_verdict(next.team, next.submission.id, verdict)
}

// Once the standings are final, every team is settled.
fn Contest.update_final_places(edit self) {
  claim @has_only_placed_since(old self) and @has_placed_by(old self, @public.score_list())
  claim @phase is :final or identical(self, old self)

  if @phase is :final { @announce_places_below(0) }
}

fn Contest.announce_places_below(edit self, last_rank_in_doubt: Int) {
  claim @has_only_placed_since(old self) and @has_placed_by(old self, @public.score_list())
  claim if (old self).is_settled_below(last_rank_in_doubt) {
    @has_placed_by(old self, @judges.score_list())
  }

  notices = awards.update_places(edit @placings, @public.scores(), @medals, last_rank_in_doubt)
  @judges.announce_all(notices)
  @public.announce_all(notices)
}
