// Sends the reply to STANDINGS, which can be half a megabyte, to a client that may not be reading.
// Until it does, the server has to keep one of two things for it:
//
// - The text. A spectator's is written whole, in memory that it first has to reserve, so a crowd of
//   them can only take so much.
// - The board as it was. A judge's or a team's text is written from that, a batch at a time, so
//   they never wait for memory that a crowd may be holding. If spectators were served this way, a
//   crowd could keep any number of old boards.
import tasks
import server/listener
import ./contest { database }
import ./reader { Reader }
import ./standings { Standings }
import ./turns { wait_for_turn }

// A row of the standings takes up to 530 bytes, and is copied once as the reply is built.
const memory_per_team = 2 * 530

pub fn send_standings(edit connection: listener.Connection, reader: Reader) {
  // The reader's standings are worked out once, and sent in one of the two ways.
  claim never uses listener.Connection.send except [send_whole, send_in_batches]
  claim if succeeds { Reader.standings.calls.size == 1 }
  claim before Reader.standings(asked, _) { asked.viewer == reader.viewer }

  if reader.viewer is :spectator {
    send_whole(edit connection, reader)
  } else {
    send_in_batches(edit connection, reader)
  }
}

// Is true of all that `send_standings` sends.
pub spec fn is_from_standings(bytes: [u8]) -> Bool {
  (last join_batches returned text and bytes == text.bytes)
    or (last Standings.batch returned lines and bytes == lines.bytes)
}

// ## To a spectator

fn send_whole(edit connection: listener.Connection, reader: Reader) {
  // The reader's standings are sent, all in one piece.
  claim before listener.Connection.send(_, bytes) {
    last Reader.standings returned standings and bytes == batches_of(standings).join("").bytes
  }

  claim if succeeds { listener.Connection.send.calls.size == 1 }

  // Memory is reserved once the writer is free, so that a long queue doesn't hold it all. The wait
  // for it is outside the queues, where it would hold up spectators from other addresses.
  turns.wait_until_writer_is_free()
  connection.reserve_memory(database.state().roster.size() * memory_per_team)
  text = turns.with_writer(() => join_batches(reader.standings(database.state())))
  connection.send(text)
}

spec fn batches_of(standings: Standings) -> [Text] {
  range_list(0, standings.batch_count()).map(number => standings.batch(number))
}

// Every other task gets a chance to run before each batch.
fn join_batches(standings: Standings) -> Text {
  claim if succeeds { result == batches_of(standings).join("") }

  var batches = List<Text>()
  for number in 0..standings.batch_count() {
    if tasks.sleep(0s) is not :woke { fail listener.EndReason.draining }
    batches.push(standings.batch(number))
  }

  batches.join("")
}

// ## To a judge or a team

fn send_in_batches(edit connection: listener.Connection, reader: Reader) {
  // Every batch of the reader's standings is sent, once and in order.
  claim before Standings.batch(written, number) {
    last Reader.standings returned standings
      and identical(written, standings)
      and number == listener.Connection.send.calls.size
  }

  claim before listener.Connection.send(_, bytes) {
    last Standings.batch returned lines and bytes == lines.bytes
  }

  claim Reader.standings.calls.size <= 1
  claim if succeeds {
    last Reader.standings returned standings
      and listener.Connection.send.calls.size == standings.batch_count()
  }

  wait_for_turn(edit connection, reader.viewer, :standings)
  standings = reader.standings(database.state())
  for number in 0..standings.batch_count() {
    if number > 0 { wait_for_turn(edit connection, reader.viewer, :standings) }
    lines = standings.batch(number)
    connection.send(lines)
  }
}
