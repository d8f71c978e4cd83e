// contest-feed --listen HOST:PORT [--data DIR]
//
// A broker for one programming contest. README.md describes its protocol. JUDGE_TOKENS and
// TEAM_TOKENS hold `name:token` pairs, with commas between them.
import cli
import net
import system
import tasks
import server/config
import server/listener
import server/saved_state
import ./access { Tokens }
import ./admission
import ./contest { database }
import ./quotas { Quotas, share }

// Nothing calls these, but importing them has a release prove them.
import ./proofs/acceptance
import ./proofs/final_standings
import ./proofs/own_verdicts
import ./proofs/phases
import ./proofs/places
import ./proofs/repeats
import ./proofs/reveals
import ./proofs/secrecy
import ./proofs/team_ranks
import ./proofs/team_secrecy

// The contest is only changed by a connection, whose claims say who may do that.
claim never uses saved_state.Database.change except [admission.handle_connection]

data Options is cli.Cli {
  listen: net.Address,  // where clients connect
  data: cli.File?,      // the folder that holds the contest (data by default)
}

fn share_connections(teams: Size) -> Quotas {
  connections = Size(admission.options.effective_max_connections())
  share(connections, teams) else fail config.exit_error(
    2,
    "{connections} connections are too few for {teams} teams: allow more open files or memory",
  )
}

fn serve(address: net.Address, tokens: Tokens, quotas: Quotas) {
  has_listened = listener.serve(
    address.host,
    address.port,
    admission.options,
    port => Console.line("listening on {address.line_with_port(port)}"),
    connection => admission.handle_connection(edit connection, tokens, quotas),
    admission.send_goodbye,
  )
  if not has_listened { tasks.quit(1) }
}

fn main() {
  system.private_file_modes()  // The saved contest holds the hidden verdicts.
  options = cli.read<Options>("contest-feed")
  tokens = access.tokens_from_env()
  quotas = share_connections(tokens.team_count())
  folder: Path = options.data?.path() else "data"
  with saved_state.Store = database.open_in(folder, saved_state.Options {}) {
    database.upkeep().run(() => serve(options.listen, tokens, quotas))
  }
}
