// The proofs that a reader gives out each notice once, and in order. Nothing here runs.
part of reader

// To a proof, these two are also none if the call panics.
fn text_of(notice: Notice, roster: Roster) -> Text? { notice.line(roster) }

fn followed_text_of(topics: Topics, notice: Notice, roster: Roster) -> Text? {
  (try topics.select(notice)).line(roster)
}

// A line for each notice in a team's feed, from the one after `after` up to `last`. It's none if
// any of them is missing.
spec fn own_lines(
  feeds: TeamFeeds,
  team: TeamId,
  roster: Roster,
  after: Size,
  last: Size,
) -> [u8]? {
  if last < after { return none }
  if last == after { return [] }
  text = try text_of(try feeds.get(team, last), roster)
  (try own_lines(feeds, team, roster, after, last - 1)) + "team {last} {text}\n".bytes
}

// A batch of a team's own notices is full, or stops at the first number that has no notice.
spec fn ends_batch(feeds: TeamFeeds, team: TeamId, after: Int, last: Int) -> Bool {
  after <= last <= after + max_batch_notices
    and every number in after + 1..=last { feeds.get(team, number) is not none }
    and (last == after + max_batch_notices or feeds.get(team, last + 1) is none)
}

// As `own_lines`, for the notices that a subscriber follows.
spec fn followed_lines(
  feed: Feed,
  feed_name: Str,
  topics: Topics,
  roster: Roster,
  after: Size,
  last: Size,
) -> [u8]? {
  if last < after { return none }
  if last == after { return [] }
  earlier = try followed_lines(feed, feed_name, topics, roster, after, last - 1)
  text = followed_text_of(topics, try feed.get(last), roster) else return earlier
  earlier + "{feed_name} {last} {text}\n".bytes
}

// A batch has the notices from where the reader was to where it now is, with a team's own first. It
// gets further in each feed that has more.
pub fn batches_skip_and_repeat_nothing(edit reader: Reader, contest: Contest) -> ProofOnly<Bool>
    fails nothing {
  claim result

  before = copy reader
  batch = reader.read_on(contest)
  spec own = if before.viewer is :team(team) {
    own_lines(contest.team_feeds, team, contest.roster, before.own_position, reader.own_position)
  } else {
    some([])
  }

  spec feed = if before.viewer is :judge { contest.judges.feed } else { contest.public.feed }
  spec feed_name = if before.viewer is :judge { "judges" } else { "public" }
  spec followed = match (before.subscription, reader.subscription) {
    (none, none) => some([])
    (some(was), some(now)) if identical(was.topics, now.topics) =>
      followed_lines(feed, feed_name, was.topics, contest.roster, was.position, now.position)
    else => none
  }

  proof_only(own is some(first) and followed is some(rest) and batch.bytes == first + rest)
}

spec fn has_own_left(reader: Reader, contest: Contest) -> Bool {
  reader.viewer is :team(team) and reader.own_position < contest.team_feeds.count(team)
}

spec fn has_followed_left(reader: Reader, contest: Contest) -> Bool {
  feed = if reader.viewer is :judge { contest.judges.feed } else { contest.public.feed }
  reader.subscription is some(subscription) and subscription.position < feed.size()
}

// A reader is behind until it has reached the end of both feeds, and each batch gets it further.
pub fn readers_catch_up(edit reader: Reader, contest: Contest) -> ProofOnly<Bool> fails nothing {
  proved require contest.has_no_gaps_in_feeds()
  claim result

  before = copy reader
  is_behind = reader.is_behind(contest)
  _ = reader.read_on(contest)
  proof_only(
    is_behind == (has_own_left(before, contest) or has_followed_left(before, contest))
      and (reader.own_position > before.own_position) == has_own_left(before, contest)
      and (reader.subscription?.position != before.subscription?.position)
        == has_followed_left(before, contest)
  )
}

// A team's batch depends on no other team's feed.
pub proof fn own_lines_agree(
  one: TeamFeeds,
  other: TeamFeeds,
  team: TeamId,
  roster: Roster,
  after: Size,
  last: Size,
) {
  require one.agree_on(team, other)
  claim own_lines(one, team, roster, after, last) == own_lines(other, team, roster, after, last)

  if last > after { own_lines_agree(one, other, team, roster, after, last - 1) }
}
