// Handles one connection. A command gets its reply only once it's on disk, and a client is only
// shown what's on disk.
import error
import net
import tasks
import server/listener
import server/rules
import ./access { Tokens }
import ./contest { database }
import ./protocol { Request }
import ./reader { Reader }
import ./terms { Refusal }

const max_line_size = 4_096

pub const options: listener.Options = listener.Options {
  read_timeout: 30s,
  request_read_timeout: 30s,
  shutdown_timeout: 4s,
  files_per_connection: 0,
}

pub fn handle_connection(edit connection: listener.Connection, tokens: Tokens) {
  var reader = Reader(:spectator)
  loop {
    send_notices(edit connection, edit reader)
    line = read_line_or_news(edit connection, reader) else continue
    reply = respond(protocol.parse(line), edit reader, connection.socket, tokens) catch e {
      match e {
        Refusal(reason) if reason.ends_connection() => return connection.send("ERR {reason.name}\n")
        Refusal(reason) => "ERR {reason.name}\n"
        error.Error(failure) => {
          Log.line("can't save a command: {failure}")
          if failure.had_no_effect() { "ERR not_saved\n" } else { "ERR maybe_saved\n" }
        }
      }
    }

    connection.send(reply)
  }
}

fn send_notices(edit connection: listener.Connection, edit reader: Reader) {
  connection.mark_idle()
  while reader.is_behind(database.state()) {
    lines = reader.read_on(database.state())
    connection.send(lines)
    connection.mark_idle()
    if not tasks.yield_now() { fail listener.EndReason.draining }
  }
}

// Returns none if there may be new notices to send.
fn read_line_or_news(edit connection: listener.Connection, reader: Reader) -> List<u8>? {
  news = database.watch(contest => reader.is_behind(contest)) catch e {
    Log.line("can't watch for notices: {e}")
    fail listener.EndReason.aborted
  }

  may_be_silent = reader.is_following() or reader.viewer is not :spectator
  connection.idle_timeout = if may_be_silent { forever } else { options.idle_timeout }
  connection.read_line_or(max_line_size, news.key, () => news.is_due())
}

fn respond(request: Request, edit reader: Reader, socket: net.Conn, tokens: Tokens) -> Text {
  match request {
    :log_in(role, token, after) => {
      if reader.viewer is not :spectator { fail Refusal.already_logged_in }
      contest = database.state()
      reader = Reader.logged_in(contest, tokens.log_in(socket, role, token, contest.roster), after)
      "OK\n"
    }
    :publish(command) => {
      if reader.viewer is not :judge { fail Refusal.judges_only }
      database.change(rules.no_caller(), (contest, _) => contest.apply(command))
      "OK\n"
    }
    :standings => reader.standings(database.state())
    :follow(after, topics) => reader.follow(database.state(), after, topics)
    :unfollow => {
      reader.unfollow()
      "OK\n"
    }
  }
}

pub fn send_goodbye(socket: net.Conn, reason: listener.EndReason) {
  match reason {
    :full => _ = Net.write(socket, "ERR server_full\n")
    :too_long => _ = Net.write(socket, "ERR line_too_long\n")
    :draining | :idle | :stopped(_) | :closed | :aborted => {}
  }
}
