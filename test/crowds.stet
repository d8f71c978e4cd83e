// Crowds that try to keep the teams and judges out. Each test restarts the server on the contest
// that run.stet has played.
import net
import tasks
import ./driver { Client, check, new_judge, rival_token, start_server, stop_server, team_token }

// The server has too few files for this many clients, which each begin with the given line.
fn crowd_the_server(port: net.Port, first_line: Str) {
  var crowd = List<Client>()
  for _ in 0..300 {
    var fan = Client(port)
    if fan.ask(first_line) == "ERR server_full" { break }
    crowd.push(fan)
  }

  check(crowd.size < 300, "the server never filled up")
  var team = Client(port)
  team.expect_ok("LOGIN team {team_token}")
  check(team.read_line().starts_with("team 1 VERDICT"), "the team didn't hear its verdict")
  new_judge(port).expect_ok("END")

  // A spectator's place is free again once it leaves.
  crowd.truncate(crowd.size - 1)
  for _ in 0..100 {
    var fan = Client(port)
    if fan.ask("FOLLOW now all").starts_with("OK") { return }
    _ = tasks.sleep(100ms)
  }

  panic("a spectator's place was never freed")
}

pub fn try_crowds(port: net.Port) {
  for first_line in ["FOLLOW now all", "LOGIN team {rival_token}"] {
    small_server = start_server(port, max_files: 200)
    crowd_the_server(port, first_line)
    stop_server(small_server)
  }
}
