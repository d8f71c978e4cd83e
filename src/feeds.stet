// The saved notices. A subscriber only keeps its position in a feed, so one that's slow or offline
// misses nothing, and costs no memory.
import server/store
import ./notices { Notice }
import ./terms { SubmissionId, TeamId }

// Each feed numbers its own notices from 1. With a shared counter, the gaps in one feed would tell
// how much had happened in another.
pub type Feed { notices: store.Table<Int, Notice> = store.Table() }

pub Feed is store.Tables

pub fn Feed.new() -> Feed { Feed {} }

pub fn Feed.size(self) -> Size { @notices.size() }

pub fn Feed.get(self, number: Int) -> Notice? { @notices.get(number) }

pub fn Feed.add(edit self, take notice: Notice) {
  // A rank only goes into a team's own feed.
  proved require notice is not :ranked(_, _)
  claim if (old self).has_no_gaps() { @has_no_gaps() }
  claim @size() == (old self).size() + 1 and @get(@size()) == notice
  claim every other: Int { other == @size() or @get(other) == (old self).get(other) }

  @notices.insert(@size() + 1, notice)
}

pub fn Feed.add_all(edit self, notices: [Notice]) {
  proved require every notice in notices { notice is not :ranked(_, _) }
  claim @has_kept(old self) and @size() == (old self).size() + notices.size
  claim every number: Int {
    @get(number) == (notices.get(number - (old self).size() - 1) else (old self).get(number))
  }

  for done, notice in notices {
    invariant @has_kept(old self) and @size() == (old self).size() + done

    @add(notice)
  }
}

// No notice has been changed or removed, and no gap has been left.
pub spec fn Feed.has_kept(self, before: Feed) -> Bool {
  (@has_no_gaps() or not before.has_no_gaps()) and every number: Int {
    before.get(number) is none or @get(number) == before.get(number)
  }
}

pub spec fn Feed.has_no_gaps(self) -> Bool {
  opaque
  every number: Int {
    (@notices.row(number) is not none) == (1 <= number <= @notices.count_in(:all))
  }
}

// Notices have only been added, without leaving a gap, and none but the one numbered `verdict_at`
// tells a verdict.
pub spec fn Feed.extends(self, before: Feed, verdict_at: Int?) -> Bool {
  (@has_no_gaps() or not before.has_no_gaps()) and every number: Int {
    @get(number) == before.get(number)
      or (before.get(number) is none
        and (number == verdict_at or @get(number) is not some(:judged(_, _, _))))
  }
}

pub spec fn Feed.has_no_new_place(self, before: Feed) -> Bool {
  every number: Int {
    @get(number) == before.get(number) or @get(number) is not some(:placed(_, _))
  }
}

pub fn Feed.only_grew_since(self, before: Feed) -> Bool {
  @notices.all_old_rows(before.notices, _ => false)
}

data TeamNoticeIndexes { rejudgments: store.Index<(TeamId, SubmissionId)> }

TeamNoticeIndexes is store.Indexes<(TeamId, Int), Notice> {
  fn add_keys(edit self, key: (TeamId, Int), notice: Notice) {
    if notice.rejudged_id() is some(id) { @rejudgments.add((key.0, id)) }
  }
}

// A private feed for each team.
pub type TeamFeeds {
  notices: store.Table<(TeamId, Int), Notice, store.InMemory, TeamNoticeIndexes> = store.Table(),
}

pub TeamFeeds is store.Tables

pub fn TeamFeeds.new() -> TeamFeeds { TeamFeeds {} }

pub fn TeamFeeds.size(self, team: TeamId) -> Int {
  claim result == @count(team)

  @notices.count_under(team)
}

pub spec fn TeamFeeds.count(self, team: TeamId) -> Int { @notices.count_in(:under(team)) }

pub fn TeamFeeds.get(self, team: TeamId, number: Int) -> Notice? { @notices.get((team, number)) }

pub spec fn TeamFeeds.notice_if_any(self, team: TeamId, number: Int) -> Notice? {
  if Int.min_value() <= number <= Int.max_value() { @get(team, number) } else { none }
}

// A team is told of every change to its verdicts, hidden or not, so its feed has the whole count.
pub fn TeamFeeds.rejudgment_count(self, team: TeamId, id: SubmissionId) -> Int {
  claim result == @rejudgments_of(team, id)

  count = @notices.count_by(it => it.rejudgments, (team, id))
  if count >= 1 << 50 {
    panic("no memory holds so many rows that an index stops counting them")
  }

  count
}

pub spec fn TeamFeeds.rejudgments_of(self, team: TeamId, id: SubmissionId) -> Int {
  @notices.rows_with(it => it.rejudgments, (team, id)).size()
}

pub fn TeamFeeds.add(edit self, team: TeamId, take notice: Notice) {
  claim if (old self).has_no_gaps() { @has_no_gaps() }
  claim @count(team) == (old self).count(team) + 1 and @get(team, @count(team)) == notice
  claim every number: Int {
    number == @count(team) or @get(team, number) == (old self).get(team, number)
  }

  claim every id: SubmissionId {
    @rejudgments_of(team, id)
      == (old self).rejudgments_of(team, id) + if notice.rejudged_id() == id { 1 } else { 0 }
  }

  claim every other: TeamId { other == team or @agree_on(other, old self) }

  @notices.insert((team, @size(team) + 1), notice)
}

pub spec fn TeamFeeds.has_no_gaps(self) -> Bool {
  opaque
  every team: TeamId {
    every number: Int {
      (@notices.row((team, number)) is not none) == (1 <= number <= @count(team))
    }
  }
}

pub spec fn TeamFeeds.has_kept(self, before: TeamFeeds) -> Bool {
  every key: (TeamId, Int) {
    before.notices.row(key) is none or @notices.row(key) == before.notices.row(key)
  }
}

pub spec fn TeamFeeds.agree_on(self, team: TeamId, other: TeamFeeds) -> Bool {
  @count(team) == other.count(team)
    and every number: Int { @get(team, number) == other.get(team, number) }
    and every id: SubmissionId { @rejudgments_of(team, id) == other.rejudgments_of(team, id) }
}

pub fn TeamFeeds.only_grew_since(self, before: TeamFeeds) -> Bool {
  @notices.all_old_rows(before.notices, _ => false)
}
