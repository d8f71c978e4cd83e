// The saved contest, and what judges can do to it. Nothing here waits or knows about connections.
import server/saved_state
import server/store
import ./roster { Roster }
import ./terms { Name }

pub type Contest { pub readonly roster: Roster = Roster() }

pub Contest is store.Tables

pub const database = saved_state.Database<Contest>.new()

pub Contest is saved_state.Stored {
  fn rules(_before: Contest, _after: Contest, edit _tx: saved_state.Tx) {}
}

pub fn Contest.new() -> Contest { Contest {} }

// What a judge can publish. Repeating a command changes nothing, so a judge who got no reply can
// safely send it again.
pub type Command = add_team(Name)

// If this fails, discard the contest, as the store does, since it may be partly changed.
pub fn Contest.apply(edit self, command: Command) {
  match command {
    :add_team(name) => @add_team(name)
  }
}

fn Contest.add_team(edit self, name: Name) {
  if @roster.find(name) is not none { return }
  _ = @roster.add(name)
}
