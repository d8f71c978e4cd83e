// Who is on the other end of a connection.
import net
import settings
import server/auth_throttle
import server/config
import ./roster { Roster }
import ./terms { Name, Refusal, TeamId }

// Every client is a spectator until it logs in.
pub type Viewer = spectator | team(TeamId) | judge

pub type Role = judge | team

pub type Tokens { judges: config.Tokens, teams: config.Tokens }

pub fn tokens_from_env() -> Tokens {
  judges = config.tokens_from_env("JUDGE_TOKENS")
  teams = if settings.has("TEAM_TOKENS") {
    config.tokens_from_env("TEAM_TOKENS")
  } else {
    config.empty_tokens()
  }

  if judges.overlaps(teams) { fail config.exit_error(2, "a team has a judge's token") }
  if not teams.names().all(name => Name.of(name) is not none) {
    fail config.exit_error(2, "TEAM_TOKENS has a name that no team can have")
  }

  Tokens { judges, teams }
}

// A team may have several tokens.
pub fn Tokens.team_count(self) -> Size { Set.of(@teams.names()).size }

pub fn Tokens.log_in(self, socket: net.Conn, role: Role, token: Str, roster: Roster) -> Viewer {
  // It takes a judge's token to become a judge, and a team's own token to become that team.
  claim if succeeds and result is :judge {
    any auth_throttle.verify_token_text(_, given, known) returned outcome {
      given == token and identical(known, @judges) and outcome is :valid(_)
    }
  }

  claim if succeeds and result is :team(team) {
    any auth_throttle.verify_token_text(_, given, known) returned outcome {
      given == token
        and identical(known, @teams)
        and outcome is :valid(name)
        and Name.of(name) is some(owner)
        and roster.find(owner) == team
    }
  }

  match role {
    :judge => {
      _ = owner_of(token, @judges, socket)
      :judge
    }
    :team => {
      name = Name.of(owner_of(token, @teams, socket)) else panic("names were checked at startup")
      :team(roster.find(name) else fail Refusal.no_such_team)
    }
  }
}

fn owner_of(token: Str, tokens: config.Tokens, socket: net.Conn) -> Text {
  match auth_throttle.verify_token_text(socket, token, tokens) {
    :valid(name) => name
    :invalid => fail Refusal.bad_token
    :try_later => fail Refusal.too_many_tries
  }
}
