// All that one client is shown of the contest comes from its Reader.
part proofs/delivery

import ./access { Viewer }
import ./board { Board }
import ./ceremony
import ./contest { Contest }
import ./feeds { Feed, TeamFeeds }
import ./notices { Notice, Topics }
import ./protocol { Natural, Topic }
import ./roster { Roster }
import ./standings { Standings }
import ./terms { Refusal, TeamId, problem_letter }

// A long backlog is read in batches, so that it doesn't hold up other clients.
const max_batch_notices = 256
const max_batch_bytes = 16 << 10

const max_ids_in_refusal = 10

// `position` is the number of the last notice that was sent or passed over.
data Subscription { topics: Topics, position: Size }

pub type Reader {
  pub readonly viewer: Viewer,
  subscription: Subscription? = none,

  // How far a team has read in its own feed, which it can't unfollow.
  pub readonly own_position: Size = 0,
}

pub fn Reader.new(viewer: Viewer) -> Reader { Reader { viewer } }

pub fn Reader.logged_in(contest: Contest, viewer: Viewer, own_position: Natural) -> Reader {
  // A team may carry on from any notice that it has been given, or from the start.
  claim if viewer is :team(team) { succeeds == (own_position <= contest.team_feeds.count(team)) }
  claim if succeeds {
    result.viewer == viewer and result.own_position == own_position and result.subscription is none
  }

  latest = if viewer is :team(team) { contest.team_feeds.size(team) } else { 0 }
  if own_position > latest { fail Refusal.no_such_notice }
  Reader { viewer, own_position }
}

// A team gets the public board, since its true rank would give away other teams' hidden verdicts.
fn board_for(viewer: Viewer, contest: Contest) -> read Board {
  if viewer is :judge { contest.judges } else { contest.public }
}

// The first line has the feed's position, so that a client can follow on from these standings.
pub fn Reader.standings(self, contest: Contest) -> Standings {
  board = board_for(@viewer, contest)
  heading = "OK {contest.roster.size()} {contest.phase.name} {board.feed.size()}\n"
  Standings(heading, board, contest.roster)
}

// Tells a judge what the next reveal would release, or why it would be refused.
pub fn Reader.look_ahead(self, contest: Contest) -> Text {
  if @viewer is not :judge { fail Refusal.judges_only }
  ordinal = contest.reveal_count + 1
  contest.check_reveal(ordinal, max_ids_in_refusal)
  next = contest.upcoming() else return "OK {ordinal}\n"
  name = contest.roster.name_of(next.team)
  left = ceremony.hidden_count(contest.public.all_sheets(), contest.judges.all_sheets())
  "OK {ordinal} {name} {next.rank} {problem_letter(next.submission.problem)} {left}\n"
}

// Replaces the subscription with one that begins after the given notice, or else after the latest.
pub fn Reader.follow(edit self, contest: Contest, after: Natural?, wanted: [Topic]) -> Text {
  // A team keeps its position in its own feed.
  claim identical(self, Reader { ..old self, subscription: @subscription })
  claim if succeeds and after is some(number) { @subscription?.position == Size.of(number) }

  latest = board_for(@viewer, contest).feed.size()
  position = after else latest
  if position > latest { fail Refusal.no_such_notice }

  @subscription = Subscription { topics: look_up(wanted, contest.roster), position }
  "OK {position}\n"
}

fn look_up(wanted: [Topic], roster: Roster) -> Topics {
  var topics = Topics {}
  for topic in wanted {
    match topic {
      :everything => topics.everything = true
      :ranks => topics.ranks = true
      :team(name) => topics.teams.add(roster.find(name) else fail Refusal.no_such_team)
      :problem(problem) => topics.problems.add(problem)
    }
  }

  topics
}

pub fn Reader.unfollow(edit self) {
  claim identical(self, Reader { ..old self, subscription: none })

  @subscription = none
}

pub fn Reader.is_following(self) -> Bool { @subscription is not none }

pub fn Reader.has_own_news(self, contest: Contest) -> Bool {
  @viewer is :team(team) and contest.team_feeds.get(team, @own_position + 1) is not none
}

pub fn Reader.is_behind(self, contest: Contest) -> Bool {
  if @has_own_news(contest) { return true }
  subscription = @subscription else return false
  board_for(@viewer, contest).feed.get(subscription.position + 1) is not none
}

// Returns the lines for the next batch of notices, which may be none of them.
pub fn Reader.read_on(edit self, contest: Contest) -> Text {
  claim @viewer == old @viewer

  own_lines = if @viewer is :team(team) { @read_own_feed(contest, team) } else { "" }
  edit subscription = @subscription else return own_lines
  feed_name = if @viewer is :judge { "judges" } else { "public" }
  own_lines + subscription.read_on(board_for(@viewer, contest).feed, feed_name, contest.roster)
}

fn Reader.read_own_feed(edit self, contest: Contest, team: TeamId) -> Text {
  claim identical(self, Reader { ..old self, own_position: @own_position })
  claim result.bytes
    == own_lines(contest.team_feeds, team, contest.roster, old @own_position, @own_position)
  claim ends_batch(contest.team_feeds, team, old @own_position, @own_position)

  var lines = ""
  for _ in 0..max_batch_notices {
    // The lines so far are those of the notices that the position has passed.
    invariant lines.bytes
      == own_lines(contest.team_feeds, team, contest.roster, old @own_position, @own_position)

    notice = contest.team_feeds.get(team, @own_position + 1) else break
    @own_position += 1
    lines.add("team {@own_position} {notice.line(contest.roster)}\n")
  }

  lines
}

fn Subscription.read_on(edit self, feed: Feed, feed_name: Str, roster: Roster) -> Text {
  claim identical(@topics, old @topics)
  claim result.bytes == followed_lines(feed, feed_name, @topics, roster, old @position, @position)
  claim (@position > old @position) == (feed.get(old @position + 1) is not none)

  var lines = ""
  for _ in 0..max_batch_notices {
    invariant lines.bytes
      == followed_lines(feed, feed_name, @topics, roster, old @position, @position)

    notice = feed.get(@position + 1) else break
    @position += 1
    if @topics.select(notice) is some(followed) {
      lines.add("{feed_name} {@position} {followed.line(roster)}\n")
      if lines.size >= max_batch_bytes { break }
    }
  }

  lines
}
