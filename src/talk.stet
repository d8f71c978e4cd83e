// Handles one connection. A command gets its reply only once it's on disk, and a client is only
// shown what's on disk.
import error
import net
import server/listener
import server/rules
import ./access { Tokens, Viewer }
import ./contest { database }
import ./protocol { Request }
import ./standings
import ./terms { Refusal }

const max_line_size = 4_096

pub const options: listener.Options = listener.Options {
  request_read_timeout: 30s,
  shutdown_timeout: 4s,
  files_per_connection: 0,
}

type Session { viewer: Viewer = :spectator }

pub fn handle_connection(edit connection: listener.Connection, tokens: Tokens) {
  var session = Session {}
  loop {
    connection.mark_idle()
    line = connection.read_line(max_line_size)
    reply = session.respond(protocol.parse(line), connection.socket, tokens) catch e {
      match e {
        Refusal(reason) if reason.ends_connection() => return connection.send("ERR {reason.name}\n")
        Refusal(reason) => "ERR {reason.name}\n"
        error.Error(failure) => {
          Log.line("can't save a command: {failure}")
          if failure.had_no_effect() { "ERR not_saved\n" } else { "ERR maybe_saved\n" }
        }
      }
    }

    connection.send(reply)
  }
}

fn Session.respond(edit self, request: Request, socket: net.Conn, tokens: Tokens) -> Text {
  match request {
    :log_in(role, token) => {
      if @viewer is not :spectator { fail Refusal.already_logged_in }
      @viewer = tokens.log_in(socket, role, token, database.state().roster)
      "OK\n"
    }
    :publish(command) => {
      if @viewer is not :judge { fail Refusal.judges_only }
      database.change(rules.no_caller(), (contest, _) => contest.apply(command))
      "OK\n"
    }
    :standings => {
      contest = database.state()
      "OK {contest.roster.size()}\n{standings.lines(contest.board.all_sheets(), contest.roster)}"
    }
  }
}

pub fn send_goodbye(socket: net.Conn, reason: listener.EndReason) {
  match reason {
    :full => _ = Net.write(socket, "ERR server_full\n")
    :too_long => _ = Net.write(socket, "ERR line_too_long\n")
    :draining | :idle | :stopped(_) | :closed | :aborted => {}
  }
}
