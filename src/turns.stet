// The queues that keep a crowd from holding up anyone else. Spectators wait in one set of queues
// and teams in another. A queue lets one client through, and then gives every other task a chance
// to run. So however many are asking or listening, a judge, a login or anyone in another queue only
// waits for a few of them.
import tasks
import server/listener
import server/slots
import ./access { Viewer }

// Each kind of work has its own queues, so that it doesn't wait behind a slower kind.
pub type Work =
  | own_news  // A team has been woken by its own verdict.
  | news      // A client has been woken by anything else.
  | standings
  | other  // any other request, or the next batch of a backlog

// The writer is the right to write out a spectator's standings, which one of them has at a time.
type Queue = teams(Work) | spectators(Work) | writer

pub fn wait_for_turn(edit connection: listener.Connection, viewer: Viewer, work: Work) {
  has_turn = match viewer {
    :judge => tasks.yield_now()
    :team(_) => wait_in(:teams(work), edit connection)
    :spectator => wait_in(:spectators(work), edit connection)
  }

  if not has_turn { fail listener.EndReason.draining }
}

// Returns false if the task is canceled.
fn wait_in(queue: Queue, edit connection: listener.Connection) -> Bool {
  connection.flush()
  at_front_of(queue, () => tasks.sleep(0s)) is :woke
}

pub fn with_writer(write: fn() -> Text fails listener.EndReason) -> Text {
  at_front_of(:writer, write)
}

// Returns once the writer is free, but doesn't keep it. Only the first spectator in line watches
// for that, or they would all be let through together.
pub fn wait_until_writer_is_free() {
  at_front_of(:spectators(:standings), () => wait_to_pass(:writer))
}

fn wait_to_pass(queue: Queue) {
  at_front_of(queue, () => {})
}

// The next in the queue waits until the work is done.
fn at_front_of<R>(queue: Queue, work: fn() -> R fails listener.EndReason) -> R {
  slots.run_when_free("{queue}", () => 1, forever, work) else fail listener.EndReason.draining
}
