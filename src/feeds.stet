// The saved notices. A subscriber only keeps its place in a feed, so one that's slow or offline
// misses nothing, and costs no memory.
import server/store
import ./notices { Notice }

// Each feed numbers its own notices from 1. With a shared counter, the gaps in one feed would tell
// how much had happened in another.
pub type Feed { notices: store.Table<Int, Notice> = store.Table() }

pub Feed is store.Tables

pub fn Feed.new() -> Feed { Feed {} }

pub fn Feed.size(self) -> Size { @notices.size() }

pub fn Feed.get(self, number: Int) -> Notice? { @notices.get(number) }

pub fn Feed.add(edit self, take notice: Notice) { @notices.insert(@size() + 1, notice) }

pub fn Feed.only_grew_since(self, before: Feed) -> Bool {
  @notices.all_old_rows(before.notices, _ => false)
}
