// Finds out who a new client is, and lets it in if there's room for one of its kind.
import net
import server/listener
import server/saved_state
import server/slots
import ./access { Tokens }
import ./contest { database }
import ./protocol
import ./quotas { Quotas }
import ./reader { Reader }
import ./talk { answer, converse, max_line_size, send_error }

pub const options: listener.Options = listener.Options {
  idle_timeout: talk.max_silence,
  read_timeout: 30s,
  request_read_timeout: 30s,
  shutdown_timeout: 4s,
  // A client that has been turned away holds a connection for as long as this lets it keep sending.
  close_wait: 5ms,
  // The listener's queue would put a judge behind every busy spectator. See turns.stet.
  queues_new_callers: false,
  files_per_connection: 0,
  memory_per_connection: 128 << 10,  // a batch of notices, and the output that's waiting
}

// The first line decides who the client is, for as long as it's connected.
pub fn handle_connection(edit connection: listener.Connection, tokens: Tokens, quotas: Quotas) {
  // Nothing is published on a connection that hasn't logged in as a judge.
  claim before saved_state.Database.change(_, _, _) { Tokens.log_in returned :judge }

  // A client is only ever shown the view that it logged in for, or a spectator's.
  claim before Reader.standings(reader, _) { has_logged_in_for(reader) }
  claim before Reader.look_ahead(reader, _) { has_logged_in_for(reader) }
  claim before Reader.follow(reader, _, _, _) { has_logged_in_for(reader) }
  claim before Reader.read_on(reader, _) { has_logged_in_for(reader) }

  connection.mark_idle()
  first_line = connection.read_line(max_line_size)
  logged_in = log_in(first_line, connection.socket, tokens) catch reason {
    return send_error(edit connection, reason.words())
  }

  if logged_in is some(reader) {
    :team(team) = reader.viewer else return welcome(edit connection, reader)
    team_quota = slots.Limit { name: "team", max_per_key: quotas.per_team }
    return slots.try_run(team_quota, "{team}", () => welcome(edit connection, reader))
      else within_spectators_quota(quotas, () => welcome(edit connection, reader))
  }

  within_spectators_quota(quotas, () => {
    var spectator = Reader(:spectator)
    if answer(edit connection, edit spectator, first_line) { converse(edit connection, spectator) }
  })
}

spec fn has_logged_in_for(reader: Reader) -> Bool {
  reader.viewer is :spectator
    or any Tokens.log_in(_, _, _, _, _) returned viewer { viewer == reader.viewer }
}

// Returns none if the line is some other request.
fn log_in(line: [u8], socket: net.Conn, tokens: Tokens) -> Reader? {
  :log_in(role, token, after) = protocol.parse(line) else return none
  contest = database.state()
  Reader.logged_in(contest, tokens.log_in(socket, role, token, contest.roster), after)
}

fn within_spectators_quota(quotas: Quotas, serve: fn() fails listener.EndReason) {
  slots.run_when_free("spectators", () => quotas.spectators, 0s, serve)
    else fail listener.EndReason.full
}

fn welcome(edit connection: listener.Connection, reader: Reader) {
  connection.send("OK\n")
  converse(edit connection, reader)
}

pub fn send_goodbye(socket: net.Conn, reason: listener.EndReason) {
  match reason {
    :full => _ = Net.write(socket, "ERR server_full\n")
    :too_long => _ = Net.write(socket, "ERR line_too_long\n")
    :draining | :idle | :stopped(_) | :closed | :aborted => {}
  }
}
