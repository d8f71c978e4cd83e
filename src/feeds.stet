// The saved notices. A subscriber only keeps its place in a feed, so one that's slow or offline
// misses nothing, and costs no memory.
import server/store
import ./notices { Notice }
import ./terms { TeamId }

// Each feed numbers its own notices from 1. With a shared counter, the gaps in one feed would tell
// how much had happened in another.
pub type Feed { notices: store.Table<Int, Notice> = store.Table() }

pub Feed is store.Tables

pub fn Feed.new() -> Feed { Feed {} }

pub fn Feed.size(self) -> Size { @notices.size() }

pub fn Feed.get(self, number: Int) -> Notice? { @notices.get(number) }

pub fn Feed.add(edit self, take notice: Notice) { @notices.insert(@size() + 1, notice) }

pub fn Feed.only_grew_since(self, before: Feed) -> Bool {
  @notices.all_old_rows(before.notices, _ => false)
}

// A private feed for each team.
pub type TeamFeeds { notices: store.Table<(TeamId, Int), Notice> = store.Table() }

pub TeamFeeds is store.Tables

pub fn TeamFeeds.new() -> TeamFeeds { TeamFeeds {} }

pub fn TeamFeeds.size(self, team: TeamId) -> Int { @notices.count_under(team) }

pub fn TeamFeeds.get(self, team: TeamId, number: Int) -> Notice? { @notices.get((team, number)) }

pub fn TeamFeeds.add(edit self, team: TeamId, take notice: Notice) {
  @notices.insert((team, @size(team) + 1), notice)
}

pub fn TeamFeeds.only_grew_since(self, before: TeamFeeds) -> Bool {
  @notices.all_old_rows(before.notices, _ => false)
}
