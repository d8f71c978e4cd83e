// Handles one connection. A command gets its reply only once it's on disk, and a client is only
// shown what's on disk.
import error
import net
import server/listener
import server/rules
import server/saved_state
import server/slots
import ./access { Tokens, Viewer }
import ./contest { Command, Contest, database }
import ./quotas { Quotas }
import ./protocol { Request }
import ./reader { Reader }
import ./standings_reply { is_from_standings, send_standings }
import ./terms { Refusal }
import ./turns { Work, wait_for_turn }

const max_line_size = 4_096

pub const options: listener.Options = listener.Options {
  read_timeout: 30s,
  request_read_timeout: 30s,
  shutdown_timeout: 4s,
  // A client that has been turned away holds a connection for as long as this lets it keep sending.
  close_wait: 5ms,
  // The listener's queue would put a judge behind every busy spectator. See turns.stet.
  queues_new_callers: false,
  files_per_connection: 0,
  memory_per_connection: 128 << 10,  // a batch of notices, and the output that's waiting
}

// The first line decides who the client is, for as long as it's connected.
pub fn handle_connection(edit connection: listener.Connection, tokens: Tokens, quotas: Quotas) {
  // Nothing is published on a connection that hasn't logged in as a judge.
  claim before saved_state.Database.change(_, _, _) { Tokens.log_in returned :judge }

  // A client is only ever shown the view that it logged in for, or a spectator's.
  claim before Reader.standings(reader, _) { has_logged_in_for(reader) }
  claim before Reader.look_ahead(reader, _) { has_logged_in_for(reader) }
  claim before Reader.follow(reader, _, _, _) { has_logged_in_for(reader) }
  claim before Reader.read_on(reader, _) { has_logged_in_for(reader) }

  connection.mark_idle()
  first_line = connection.read_line(max_line_size)
  logged_in = log_in(first_line, connection.socket, tokens) catch reason {
    return send_error(edit connection, reason.words())
  }

  if logged_in is some(reader) {
    :team(team) = reader.viewer else return welcome(edit connection, reader)
    team_quota = slots.Limit { name: "team", max_per_key: quotas.per_team }
    return slots.try_run(team_quota, "{team}", () => welcome(edit connection, reader))
      else within_spectators_quota(quotas, () => welcome(edit connection, reader))
  }

  within_spectators_quota(quotas, () => {
    var spectator = Reader(:spectator)
    if answer(edit connection, edit spectator, first_line) { converse(edit connection, spectator) }
  })
}

fn within_spectators_quota(quotas: Quotas, serve: fn() fails listener.EndReason) {
  slots.run_when_free("spectators", () => quotas.spectators, 0s, serve)
    else fail listener.EndReason.full
}

fn welcome(edit connection: listener.Connection, reader: Reader) {
  connection.send("OK\n")
  converse(edit connection, reader)
}

spec fn has_logged_in_for(reader: Reader) -> Bool {
  reader.viewer is :spectator
    or any Tokens.log_in(_, _, _, _, _) returned viewer { viewer == reader.viewer }
}

// Returns none if the line is some other request.
fn log_in(line: [u8], socket: net.Conn, tokens: Tokens) -> Reader? {
  :log_in(role, token, after) = protocol.parse(line) else return none
  contest = database.state()
  Reader.logged_in(contest, tokens.log_in(socket, role, token, contest.roster), after)
}

fn converse(edit connection: listener.Connection, take reader: Reader) {
  // A batch that was read anywhere else might never be sent.
  claim never uses Reader.read_on except [send_notices]

  // A crowd can hold all of the memory that there is to reserve, so whoever has logged in never
  // waits for any.
  claim before listener.Connection.reserve_memory(_, _) { old reader.viewer is :spectator }

  // Every wait comes after the notices so far have been sent.
  claim before read_line_or_news(_, _) { send_notices.calls.size > read_line_or_news.calls.size }

  // Once a client has had its first batch, it takes a turn for each further batch or wait. So no
  // change to the contest can set a whole crowd working at once.
  claim before Reader.read_on(_, _) { wait_for_turn.calls.size >= Reader.read_on.calls.size }
  claim before read_line_or_news(_, _) { wait_for_turn.calls.size >= read_line_or_news.calls.size }

  loop {
    send_notices(edit connection, edit reader)
    line = read_line_or_news(edit connection, reader) else {
      work: Work = if reader.has_own_news(database.state()) { :own_news } else { :news }
      wait_for_turn(edit connection, reader.viewer, work)
      continue
    }

    if not answer(edit connection, edit reader, line) { return }
  }
}

// Returns false if the connection should close.
fn answer(edit connection: listener.Connection, edit reader: Reader, line: [u8]) -> Bool {
  // The client is sent the request's reply, or else an error.
  claim never uses listener.Connection.send except [respond, send_error]

  wait_for_turn(edit connection, reader.viewer, :other)
  respond(edit connection, edit reader, protocol.parse(line)) catch e {
    match e {
      Refusal(reason) => {
        send_error(edit connection, reason.words())

        // The client may be speaking another protocol, so its later lines mustn't be run.
        if reason is :unknown_command { return false }
      }
      listener.EndReason(reason) => fail reason
      error.Error(failure) => {
        Log.line("can't save a command: {failure}")
        send_error(
          edit connection,
          if failure.had_no_effect() { "not_saved" } else { "maybe_saved" },
        )
      }
    }
  }

  true
}

fn send_error(edit connection: listener.Connection, words: Str) {
  claim before listener.Connection.send(_, bytes) { bytes.starts_with("ERR ") }

  connection.send("ERR {words}\n")
}

fn respond(edit connection: listener.Connection, edit reader: Reader, request: Request) {
  // Each reply is passed on as it is.
  claim before listener.Connection.send(_, bytes) {
    match request {
      :log_in(_, _, _) => false
      :publish(_) => last publish returned text and bytes == text.bytes
      :standings => is_from_standings(bytes)
      :look_ahead => last Reader.look_ahead returned text and bytes == text.bytes
      :follow(_, _) => last Reader.follow returned text and bytes == text.bytes
      :unfollow => bytes == "OK\n".bytes
    }
  }

  // A command is always tried, and the standings are always sent.
  claim if request is :publish(command) { publish(old reader.viewer, command) called }
  claim before publish(_, command) { request == Request.publish(command) }
  claim if request is :standings and succeeds { send_standings returned _ }

  reply = match request {
    :log_in(_, _, _) => fail Refusal.too_late_to_log_in
    :publish(command) => publish(reader.viewer, command)
    :standings => return send_standings(edit connection, reader)
    :look_ahead => reader.look_ahead(database.state())
    :follow(after, topics) => reader.follow(database.state(), after, topics)
    :unfollow => {
      reader.unfollow()
      "OK\n"
    }
  }

  connection.send(reply)
}

fn publish(viewer: Viewer, command: Command) -> Text {
  // A judge's command is always tried, and only gets OK once it has been applied and saved.
  claim if viewer is :judge { saved_state.Database.change called }
  claim if succeeds { saved_state.Database.change returned _ }
  claim if succeeds {
    any Contest.apply(_, applied) returned _ { applied == command }
  }

  if viewer is not :judge { fail Refusal.judges_only }
  database.change(rules.no_caller(), (contest, _) => {
    contest.apply(command)
    contest.reply_to(command)
  })
}

fn send_notices(edit connection: listener.Connection, edit reader: Reader) {
  // Each batch is sent once, before the next is read, and this goes on until none is left.
  claim before listener.Connection.send(_, bytes) {
    last Reader.read_on returned lines
      and bytes == lines.bytes
      and listener.Connection.send.calls.size + 1 == Reader.read_on.calls.size
  }

  claim if succeeds {
    listener.Connection.send.calls.size == Reader.read_on.calls.size
      and last Reader.is_behind returned false
  }

  // Each batch but the first waits for a turn.
  claim before Reader.read_on(_, _) { wait_for_turn.calls.size >= Reader.read_on.calls.size }
  claim if succeeds { wait_for_turn.calls.size + 1 >= Reader.read_on.calls.size }

  connection.mark_idle()
  var is_behind = reader.is_behind(database.state())
  while is_behind {
    // Each batch so far has been sent, and has been followed by a turn unless it was the last.
    invariant listener.Connection.send.calls.size == Reader.read_on.calls.size
    invariant wait_for_turn.calls.size + (if is_behind { 0 } else { 1 })
      >= Reader.read_on.calls.size

    lines = reader.read_on(database.state())
    connection.send(lines)
    connection.mark_idle()
    is_behind = reader.is_behind(database.state())
    if is_behind { wait_for_turn(edit connection, reader.viewer, :other) }
  }
}

// Returns none if there may be new notices to send.
fn read_line_or_news(edit connection: listener.Connection, reader: Reader) -> List<u8>? {
  news = database.watch(contest => reader.is_behind(contest)) catch e {
    Log.line("can't watch for notices: {e}")
    fail listener.EndReason.aborted
  }

  may_be_silent = reader.is_following() or reader.viewer is not :spectator
  connection.idle_timeout = if may_be_silent { forever } else { options.idle_timeout }
  connection.read_line_or(max_line_size, news.key, () => news.is_due())
}

pub fn send_goodbye(socket: net.Conn, reason: listener.EndReason) {
  match reason {
    :full => _ = Net.write(socket, "ERR server_full\n")
    :too_long => _ = Net.write(socket, "ERR line_too_long\n")
    :draining | :idle | :stopped(_) | :closed | :aborted => {}
  }
}
