// Shares out the connections that the server has room for, so that nobody can shut out a team or
// the judges.

// How many connections the spectators may have between them, and how many are kept for each team. A
// team's further connections count as spectators'. The judges may use any that's free.
pub data Quotas { spectators: Size, per_team: Size }

// Returns none if there are too few connections to go around.
pub fn share(connections: Size, teams: Size) -> Quotas? {
  // Everyone can connect, and when every quota is used up, a sixteenth is left for the judges.
  claim if result is some(quotas) {
    quotas.spectators >= 1
      and quotas.per_team >= 1
      and 16 * (connections - quotas.spectators - teams * quotas.per_team) >= connections
  }

  // It only gives up if the teams need nearly all of the connections.
  claim if connections >= 32 and 8 * teams <= 7 * connections { result is not none }

  // Where there's plenty of room, spectators may have three quarters, and each team two.
  claim if connections >= 32 and 16 * teams <= connections {
    result == Quotas { spectators: connections * 3 / 4, per_team: 2 }
  }

  room = connections - connections.ceil_div(16)

  // A second connection is for a team that reconnects before its old one is seen to be dead. It
  // isn't worth having if the teams would then take over half of the room.
  per_team = if 4 * teams <= room { 2 } else { 1 }
  spectators = min(connections * 3 / 4, room - teams * per_team)
  if spectators < 1 { return none }
  Quotas { spectators, per_team }
}
