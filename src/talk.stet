// Answers the requests of a client that has been let in, and sends it its notices. A command gets
// its reply only once it's on disk, and a client is only shown what's on disk.
import error
import server/listener
import server/rules
import server/saved_state
import ./access { Viewer }
import ./contest { Command, Contest, database }
import ./protocol { Request }
import ./reader { Reader }
import ./standings_reply { is_from_standings, send_standings }
import ./terms { Refusal }
import ./turns { Work, wait_for_turn }

pub const max_line_size = 4_096

// A client is dropped after this long, unless it has logged in or follows something.
pub const max_silence = 60s

pub fn converse(edit connection: listener.Connection, take reader: Reader) {
  // A batch that was read anywhere else might never be sent.
  claim never uses Reader.read_on except [send_notices]

  // A crowd can hold all of the memory that there is to reserve, so whoever has logged in never
  // waits for any.
  claim before listener.Connection.reserve_memory(_, _) { old reader.viewer is :spectator }

  // Every wait comes after the notices so far have been sent.
  claim before read_line_or_news(_, _) { send_notices.calls.size > read_line_or_news.calls.size }

  // Once a client has had its first batch, it takes a turn for each further batch or wait. So no
  // change to the contest can set a whole crowd working at once.
  claim before Reader.read_on(_, _) { wait_for_turn.calls.size >= Reader.read_on.calls.size }
  claim before read_line_or_news(_, _) { wait_for_turn.calls.size >= read_line_or_news.calls.size }

  loop {
    send_notices(edit connection, edit reader)
    line = read_line_or_news(edit connection, reader) else {
      work: Work = if reader.has_own_news(database.state()) { :own_news } else { :news }
      wait_for_turn(edit connection, reader.viewer, work)
      continue
    }

    if not answer(edit connection, edit reader, line) { return }
  }
}

// ## Notices

fn send_notices(edit connection: listener.Connection, edit reader: Reader) {
  // Each batch is sent once, before the next is read, and this goes on until none is left.
  claim before listener.Connection.send(_, bytes) {
    last Reader.read_on returned lines
      and bytes == lines.bytes
      and listener.Connection.send.calls.size + 1 == Reader.read_on.calls.size
  }

  claim if succeeds {
    listener.Connection.send.calls.size == Reader.read_on.calls.size
      and last Reader.is_behind returned false
  }

  // Each batch but the first waits for a turn.
  claim before Reader.read_on(_, _) { wait_for_turn.calls.size >= Reader.read_on.calls.size }
  claim if succeeds { wait_for_turn.calls.size + 1 >= Reader.read_on.calls.size }

  connection.mark_idle()
  var is_behind = reader.is_behind(database.state())
  while is_behind {
    // Each batch so far has been sent, and has been followed by a turn unless it was the last.
    invariant listener.Connection.send.calls.size == Reader.read_on.calls.size
    invariant wait_for_turn.calls.size + (if is_behind { 0 } else { 1 })
      >= Reader.read_on.calls.size

    lines = reader.read_on(database.state())
    connection.send(lines)
    connection.mark_idle()
    is_behind = reader.is_behind(database.state())
    if is_behind { wait_for_turn(edit connection, reader.viewer, :other) }
  }
}

// Returns none if there may be new notices to send.
fn read_line_or_news(edit connection: listener.Connection, reader: Reader) -> List<u8>? {
  news = database.watch(contest => reader.is_behind(contest)) catch e {
    Log.line("can't watch for notices: {e}")
    fail listener.EndReason.aborted
  }

  may_be_silent = reader.is_following() or reader.viewer is not :spectator
  connection.idle_timeout = if may_be_silent { forever } else { max_silence }
  connection.read_line_or(max_line_size, news.key, () => news.is_due())
}

// ## Requests

// Returns false if the connection should close.
pub fn answer(edit connection: listener.Connection, edit reader: Reader, line: [u8]) -> Bool {
  // The client is sent the request's reply, or else an error.
  claim never uses listener.Connection.send except [respond, send_error]

  wait_for_turn(edit connection, reader.viewer, :other)
  respond(edit connection, edit reader, protocol.parse(line)) catch e {
    match e {
      Refusal(reason) => {
        send_error(edit connection, reason.words())

        // The client may be speaking another protocol, so its later lines mustn't be run.
        if reason is :unknown_command { return false }
      }
      listener.EndReason(reason) => fail reason
      error.Error(failure) => {
        Log.line("can't save a command: {failure}")
        send_error(
          edit connection,
          if failure.had_no_effect() { "not_saved" } else { "maybe_saved" },
        )
      }
    }
  }

  true
}

pub fn send_error(edit connection: listener.Connection, words: Str) {
  claim before listener.Connection.send(_, bytes) { bytes.starts_with("ERR ") }

  connection.send("ERR {words}\n")
}

fn respond(edit connection: listener.Connection, edit reader: Reader, request: Request) {
  // Each reply is passed on as it is.
  claim before listener.Connection.send(_, bytes) {
    match request {
      :log_in(_, _, _) => false
      :publish(_) => last publish returned text and bytes == text.bytes
      :standings => is_from_standings(bytes)
      :look_ahead => last Reader.look_ahead returned text and bytes == text.bytes
      :follow(_, _) => last Reader.follow returned text and bytes == text.bytes
      :unfollow => bytes == "OK\n".bytes
    }
  }

  // A command is always tried, and the standings are always sent.
  claim if request is :publish(command) { publish(old reader.viewer, command) called }
  claim before publish(_, command) { request == Request.publish(command) }
  claim if request is :standings and succeeds { send_standings returned _ }

  reply = match request {
    :log_in(_, _, _) => fail Refusal.too_late_to_log_in
    :publish(command) => publish(reader.viewer, command)
    :standings => return send_standings(edit connection, reader)
    :look_ahead => reader.look_ahead(database.state())
    :follow(after, topics) => reader.follow(database.state(), after, topics)
    :unfollow => {
      reader.unfollow()
      "OK\n"
    }
  }

  connection.send(reply)
}

fn publish(viewer: Viewer, command: Command) -> Text {
  // A judge's command is always tried, and only gets OK once it has been applied and saved.
  claim if viewer is :judge { saved_state.Database.change called }
  claim if succeeds { saved_state.Database.change returned _ }
  claim if succeeds {
    any Contest.apply(_, applied) returned _ { applied == command }
  }

  if viewer is not :judge { fail Refusal.judges_only }
  database.change(rules.no_caller(), (contest, _) => {
    contest.apply(command)
    contest.reply_to(command)
  })
}
