// Shares out the connections that the server has room for, so that nobody can shut out a team or
// the judges.

// Each team has places of its own, and its further connections count as spectators'. The judges may
// use any place that's free.
pub data Places { spectators: Size, per_team: Size }

// Returns none if there are too few connections to go around.
pub fn share(connections: Size, teams: Size) -> Places? {
  // Everyone has a place, and when all of those are taken, a sixteenth is left for the judges.
  claim if result is some(places) {
    places.spectators >= 1
      and places.per_team >= 1
      and 16 * (connections - places.spectators - teams * places.per_team) >= connections
  }

  // It only gives up if the teams need nearly all of the connections.
  claim if connections >= 32 and 8 * teams <= 7 * connections { result is not none }

  // Where there's plenty of room, spectators may have three quarters, and each team two.
  claim if connections >= 32 and 16 * teams <= connections {
    result == Places { spectators: connections * 3 / 4, per_team: 2 }
  }

  room = connections - connections.ceil_div(16)

  // A second place is for a team that reconnects before its old connection is seen to be dead. It
  // isn't worth having if the teams would then take over half of the room.
  per_team = if 4 * teams <= room { 2 } else { 1 }
  spectators = min(connections * 3 / 4, room - teams * per_team)
  if spectators < 1 { return none }
  Places { spectators, per_team }
}
