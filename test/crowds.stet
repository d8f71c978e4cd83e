// Crowds that try to keep the teams and judges out. Each test restarts the server on the contest
// that run.stet has played.
import error
import exec
import net
import tasks
import ./driver { Client, check, new_judge, rival_token, start_server, stop_server, team_token }

// The server has too few files for this many clients, which each begin with the given line.
fn crowd_the_server(port: net.Port, first_line: Str) {
  var crowd = List<Client>()
  for _ in 0..300 {
    var fan = Client(port)
    if fan.ask(first_line) == "ERR server_full" { break }
    crowd.push(fan)
  }

  check(crowd.size < 300, "the server never filled up")
  var team = Client(port)
  team.expect_ok("LOGIN team {team_token}")
  check(team.read_line().starts_with("team 1 VERDICT"), "the team didn't hear its verdict")
  new_judge(port).expect_ok("END")

  // A spectator's place is free again once it leaves.
  crowd.truncate(crowd.size - 1)
  for _ in 0..100 {
    var fan = Client(port)
    if fan.ask("FOLLOW now all").starts_with("OK") { return }
    _ = tasks.sleep(100ms)
  }

  panic("a spectator's place was never freed")
}

// Sends the request over and over without waiting for replies, and discards them, until canceled.
fn repeat_request(client: Client, request: Str) {
  burst = "{request}\n".repeat(4_096 / request.size)
  _ = tasks.race(
    () => {
      while Net.write(client.socket, burst.bytes) is :sent and tasks.sleep(10ms) is :woke {}
    },
    () => {
      var replies = List<u8>()
      while Net.read(client.socket, edit replies, 1 << 20) is :ok(_) { replies.clear() }
    },
  )
}

fn flood_the_server(port: net.Port, request: Str) {
  server = start_server(port, max_files: 1_000)
  crowd = List.filled_by(400, _ => Client(port))
  tasks.cancel_when(
    () => {
      _ = tasks.sleep(1s)
      check_prompt("a judge's login, in a flood of {request}", () => _ = new_judge(port))
    },
    () => _ = tasks.map(crowd, fan => repeat_request(fan, request)),
  )

  _ = exec.stop(server, :kill, 10s)
}

// The work takes a fraction of a second, unless it has to wait for the crowd.
fn check_prompt(what: Str, work: fn() fails error.Error) {
  tasks.limit_waits(5s, work) catch e { panic("{what}: {e}") }
}

pub fn try_crowds(port: net.Port) {
  flood_the_server(port, "FOLLOW 0 problem:Z")
  for first_line in ["FOLLOW now all", "LOGIN team {rival_token}"] {
    small_server = start_server(port, max_files: 200)
    crowd_the_server(port, first_line)
    stop_server(small_server)
  }
}
