// Handles one connection. A command gets its reply only once it's on disk, and a client is only
// shown what's on disk.
import error
import net
import tasks
import server/listener
import server/rules
import server/saved_state
import server/slots
import ./access { Tokens, Viewer }
import ./contest { Contest, database }
import ./quotas { Quotas }
import ./protocol { Request }
import ./reader { Reader }
import ./standings { Standings }
import ./terms { Refusal }
import ./turns { Work, wait_for_turn }

const max_line_size = 4_096

// A row of the standings takes up to 530 bytes, and is copied once as the reply is built.
const standings_memory_per_team = 2 * 530

pub const options: listener.Options = listener.Options {
  read_timeout: 30s,
  request_read_timeout: 30s,
  shutdown_timeout: 4s,
  // A client that has been turned away holds a connection for as long as this lets it keep sending.
  close_wait: 5ms,
  // The listener's queue would put a judge behind every busy spectator. See turns.stet.
  queues_new_callers: false,
  files_per_connection: 0,
  memory_per_connection: 128 << 10,  // a batch of notices, and the output that's waiting
}

// The first line decides who the client is, for as long as it's connected.
pub fn handle_connection(edit connection: listener.Connection, tokens: Tokens, quotas: Quotas) {
  // Nothing is published on a connection that hasn't logged in as a judge.
  claim before saved_state.Database.change(_, _, _) { Tokens.log_in returned :judge }

  // A client is only ever shown the view that it logged in for, or a spectator's.
  claim before Reader.standings(reader, _) { has_logged_in_for(reader) }
  claim before Reader.look_ahead(reader, _) { has_logged_in_for(reader) }
  claim before Reader.follow(reader, _, _, _) { has_logged_in_for(reader) }
  claim before Reader.read_on(reader, _) { has_logged_in_for(reader) }

  connection.mark_idle()
  first_line = connection.read_line(max_line_size)
  logged_in = log_in(first_line, connection.socket, tokens) catch reason {
    return connection.send("ERR {reason.words()}\n")
  }

  if logged_in is some(reader) {
    :team(team) = reader.viewer else return welcome(edit connection, reader)
    team_quota = slots.Limit { name: "team", max_per_key: quotas.per_team }
    return slots.try_run(team_quota, "{team}", () => welcome(edit connection, reader))
      else within_spectators_quota(quotas, () => welcome(edit connection, reader))
  }

  within_spectators_quota(quotas, () => {
    var spectator = Reader(:spectator)
    if answer(edit connection, edit spectator, first_line) { converse(edit connection, spectator) }
  })
}

fn within_spectators_quota(quotas: Quotas, serve: fn() fails listener.EndReason) {
  slots.run_when_free("spectators", () => quotas.spectators, 0s, serve)
    else fail listener.EndReason.full
}

fn welcome(edit connection: listener.Connection, reader: Reader) {
  connection.send("OK\n")
  converse(edit connection, reader)
}

spec fn has_logged_in_for(reader: Reader) -> Bool {
  reader.viewer is :spectator
    or any Tokens.log_in(_, _, _, _, _) returned viewer { viewer == reader.viewer }
}

// Returns none if the line is some other request.
fn log_in(line: [u8], socket: net.Conn, tokens: Tokens) -> Reader? {
  :log_in(role, token, after) = protocol.parse(line) else return none
  contest = database.state()
  Reader.logged_in(contest, tokens.log_in(socket, role, token, contest.roster), after)
}

fn converse(edit connection: listener.Connection, take reader: Reader) {
  // A batch that was read anywhere else might never be sent.
  claim never uses Reader.read_on except [send_notices]

  // A crowd can hold all of the memory that there is to reserve, so whoever has logged in never
  // waits for any.
  claim before listener.Connection.reserve_memory(_, _) { old reader.viewer is :spectator }

  // Every wait comes after the notices so far have been sent.
  claim before read_line_or_news(_, _) { send_notices.calls.size > read_line_or_news.calls.size }

  // Once a client has had its first batch, it takes a turn for each further batch or wait. So no
  // change to the contest can set a whole crowd working at once.
  claim before Reader.read_on(_, _) { wait_for_turn.calls.size >= Reader.read_on.calls.size }
  claim before read_line_or_news(_, _) { wait_for_turn.calls.size >= read_line_or_news.calls.size }

  loop {
    send_notices(edit connection, edit reader)
    line = read_line_or_news(edit connection, reader) else {
      work: Work = if reader.has_own_news(database.state()) { :own_news } else { :news }
      wait_for_turn(edit connection, reader.viewer, work)
      continue
    }

    if not answer(edit connection, edit reader, line) { return }
  }
}

type Reply = whole(Text) | in_batches(Standings)

// Returns false if the connection should close.
fn answer(edit connection: listener.Connection, edit reader: Reader, line: [u8]) -> Bool {
  // The client is sent what `respond` returned, or else an error.
  claim before listener.Connection.send(_, bytes) {
    bytes.starts_with("ERR ")
      or (last respond returned :whole(text) and bytes == text.bytes)
      or (last Standings.batch returned lines and bytes == lines.bytes)
  }

  claim before send_in_batches(_, _, sent) {
    last respond returned :in_batches(given) and identical(sent, given)
  }

  wait_for_turn(edit connection, reader.viewer, :other)
  reply = respond(edit connection, edit reader, protocol.parse(line)) catch e {
    match e {
      // The client may be speaking another protocol, so its later lines mustn't be run.
      Refusal(:unknown_command) => {
        connection.send("ERR unknown_command\n")
        return false
      }
      Refusal(reason) => Reply.whole("ERR {reason.words()}\n")
      listener.EndReason(reason) => fail reason
      error.Error(failure) => {
        Log.line("can't save a command: {failure}")
        :whole(if failure.had_no_effect() { "ERR not_saved\n" } else { "ERR maybe_saved\n" })
      }
    }
  }

  match reply {
    :whole(text) => connection.send(text)
    :in_batches(standings) => send_in_batches(edit connection, reader.viewer, standings)
  }

  true
}

// Only one batch is in memory at a time, so there's no need to reserve any.
fn send_in_batches(edit connection: listener.Connection, viewer: Viewer, standings: Standings) {
  // Every batch is sent, once and in order.
  claim before Standings.batch(written, number) {
    identical(written, standings) and number == listener.Connection.send.calls.size
  }

  claim before listener.Connection.send(_, bytes) {
    last Standings.batch returned lines and bytes == lines.bytes
  }

  claim if succeeds {
    listener.Connection.send.calls.size == standings.batch_count()
  }

  for number in 0..standings.batch_count() {
    if number > 0 { wait_for_turn(edit connection, viewer, :standings) }
    lines = standings.batch(number)
    connection.send(lines)
  }
}

fn send_notices(edit connection: listener.Connection, edit reader: Reader) {
  // Each batch is sent once, before the next is read, and this goes on until none is left.
  claim before listener.Connection.send(_, bytes) {
    last Reader.read_on returned lines
      and bytes == lines.bytes
      and listener.Connection.send.calls.size + 1 == Reader.read_on.calls.size
  }

  claim if succeeds {
    listener.Connection.send.calls.size == Reader.read_on.calls.size
      and last Reader.is_behind returned false
  }

  // Each batch but the first waits for a turn.
  claim before Reader.read_on(_, _) { wait_for_turn.calls.size >= Reader.read_on.calls.size }
  claim if succeeds { wait_for_turn.calls.size + 1 >= Reader.read_on.calls.size }

  connection.mark_idle()
  var is_behind = reader.is_behind(database.state())
  while is_behind {
    // Each batch so far has been sent, and has been followed by a turn unless it was the last.
    invariant listener.Connection.send.calls.size == Reader.read_on.calls.size
    invariant wait_for_turn.calls.size + (if is_behind { 0 } else { 1 })
      >= Reader.read_on.calls.size

    lines = reader.read_on(database.state())
    connection.send(lines)
    connection.mark_idle()
    is_behind = reader.is_behind(database.state())
    if is_behind { wait_for_turn(edit connection, reader.viewer, :other) }
  }
}

// Returns none if there may be new notices to send.
fn read_line_or_news(edit connection: listener.Connection, reader: Reader) -> List<u8>? {
  news = database.watch(contest => reader.is_behind(contest)) catch e {
    Log.line("can't watch for notices: {e}")
    fail listener.EndReason.aborted
  }

  may_be_silent = reader.is_following() or reader.viewer is not :spectator
  connection.idle_timeout = if may_be_silent { forever } else { options.idle_timeout }
  connection.read_line_or(max_line_size, news.key, () => news.is_due())
}

fn respond(edit connection: listener.Connection, edit reader: Reader, request: Request) -> Reply {
  // A judge's command is always tried, and only gets OK once the store has saved it.
  claim if request is :publish(_) and old reader.viewer is :judge {
    saved_state.Database.change called
  }

  claim if request is :publish(_) and succeeds { saved_state.Database.change returned _ }

  claim if request is :publish(command) and succeeds {
    any Contest.apply(_, applied) returned _ { applied == command }
  }

  // The reader's replies are passed on as they are.
  claim if request is :standings and succeeds {
    last Reader.standings returned standings and match result {
      :in_batches(given) => identical(given, standings)
      :whole(text) => text == batches_of(standings).join("")
    }
  }

  claim if request is :look_ahead and succeeds {
    last Reader.look_ahead returned text and result == Reply.whole(text)
  }

  claim if request is :follow(_, _) and succeeds {
    last Reader.follow returned text and result == Reply.whole(text)
  }

  match request {
    :log_in(_, _, _) => fail Refusal.too_late_to_log_in
    :publish(command) => {
      if reader.viewer is not :judge { fail Refusal.judges_only }
      :whole(database.change(rules.no_caller(), (contest, _) => {
        contest.apply(command)
        contest.reply_to(command)
      }))
    }
    :standings if reader.viewer is :spectator => :whole(write_whole(edit connection, reader))
    :standings => {
      wait_for_turn(edit connection, reader.viewer, :standings)
      :in_batches(reader.standings(database.state()))
    }
    :look_ahead => :whole(reader.look_ahead(database.state()))
    :follow(after, topics) => :whole(reader.follow(database.state(), after, topics))
    :unfollow => {
      reader.unfollow()
      :whole("OK\n")
    }
  }
}

// A spectator's standings are written whole, in reserved memory. If they were sent in batches, a
// crowd that doesn't read could keep any number of old boards in memory.
fn write_whole(edit connection: listener.Connection, reader: Reader) -> Text {
  // Memory is reserved once the writer is free, so that a long queue doesn't hold it all. The wait
  // for it is outside the queues, where it would hold up spectators from other addresses.
  turns.wait_until_writer_is_free()
  connection.reserve_memory(database.state().roster.size() * standings_memory_per_team)
  turns.with_writer(() => join_batches(reader.standings(database.state())))
}

spec fn batches_of(standings: Standings) -> [Text] {
  range_list(0, standings.batch_count()).map(number => standings.batch(number))
}

// Every other task gets a chance to run before each batch.
fn join_batches(standings: Standings) -> Text {
  claim if succeeds { result == batches_of(standings).join("") }

  var batches = List<Text>()
  for number in 0..standings.batch_count() {
    if tasks.sleep(0s) is not :woke { fail listener.EndReason.draining }
    batches.push(standings.batch(number))
  }

  batches.join("")
}

pub fn send_goodbye(socket: net.Conn, reason: listener.EndReason) {
  match reason {
    :full => _ = Net.write(socket, "ERR server_full\n")
    :too_long => _ = Net.write(socket, "ERR line_too_long\n")
    :draining | :idle | :stopped(_) | :closed | :aborted => {}
  }
}
