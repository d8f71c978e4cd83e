// The teams' names, which everyone may see.
import server/store
import ./terms { Name, Refusal, TeamId, max_teams }

pub type Roster {
  names: store.Table<TeamId, Name> = store.Table(),
  ids: store.Table<Name, TeamId> = store.Table(),
}

pub Roster is store.Tables

pub fn Roster.new() -> Roster { Roster {} }

pub fn Roster.size(self) -> Size { @names.size() }

pub fn Roster.find(self, name: Name) -> TeamId? { @ids.get(name) }

pub fn Roster.name_of(self, team: TeamId) -> Name {
  @names.get(team) else panic("a team is never removed")
}

pub fn Roster.add(edit self, name: Name) -> TeamId {
  team = TeamId.of(@size()) else fail Refusal.too_many_teams
  @ids.insert(name, team)
  @names.insert(team, name)
  team
}
