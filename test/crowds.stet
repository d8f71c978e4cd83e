// Crowds that try to keep the teams and judges out. Each test restarts the server on the contest
// that run.stet has played.
import error
import exec
import net
import sockets { Sockets }
import tasks
import ../src/terms { max_teams }
import ./driver {
  Client, check, check_not_held_up, judge_token, launch, new_judge, rival_token, start_server,
  stop_server, team_token, time_of, token_of,
}

// Connects with this line until the server is full, and returns the clients that it let in.
fn connect_until_full(port: net.Port, first_line: Str) -> List<Client> {
  var crowd = List<Client>()
  for _ in 0..300 {
    var client = Client(port)
    if client.ask(first_line) == "ERR server_full" { return crowd }
    crowd.push(client)
  }

  panic("the server never filled up")
}

// Each of the crowd begins with the given line.
fn crowd_the_server(port: net.Port, first_line: Str) {
  var crowd = connect_until_full(port, first_line)
  var team = Client(port)
  team.expect_ok("LOGIN team {team_token}")
  check(team.read_line().starts_with("team 1 VERDICT"), "the team didn't hear its verdict")
  new_judge(port).expect_ok("END")

  // There's room for another spectator once one leaves.
  crowd.truncate(crowd.size - 1)
  for _ in 0..100 {
    var fan = Client(port)
    if fan.ask("FOLLOW now all").starts_with("OK") { return }
    _ = tasks.sleep(100ms)
  }

  panic("a spectator's connection was never freed")
}

// The spectators take every connection that they can, then each team does, and then the judges
// come.
fn arrive_in_the_worst_order(port: net.Port, teams: Size) {
  server = start_server(port, max_files: 200, teams: teams)
  var crowd = connect_until_full(port, "FOLLOW now all")
  for team in 0..teams {
    members = connect_until_full(port, "LOGIN team {token_of(team)}")
    check(not members.is_empty(), "team {team} of {teams} was shut out")
    crowd.append(members)
  }

  var judges = List.filled_by(4, _ => new_judge(port))
  for edit judge in judges { judge.expect_ok("END") }
  stop_server(server)
}

fn start_with_too_many_teams(port: net.Port) {
  server = launch(port, max_files: 200, teams: 200)
  check(Exec.stream(server, :output)?.next() is none, "the server listened, with too little room")
  check(exec.stop(server, :term, 10s) is :exited(2), "the server didn't blame its settings")
}

// One of each kind of request that leaves the connection open, from the dearest to the cheapest.
const requests: List<Text> = [
  "STANDINGS",
  "FOLLOW 0 all",
  "FOLLOW 0 problem:Z",
  "FOLLOW now{" team:ann".repeat(400)}",
  "UNFOLLOW",
  "END\nNEXT\nMEDALS 1 1 1\nREVEAL 1 TO 0",  // These are all refused, so they share a flood.
  "FOLLOW nonsense",
]

// Sends the request over and over without waiting for replies, and discards them, until canceled.
fn repeat_request(client: Client, request: Str) {
  burst = "{request}\n".repeat(4_096 / request.size)
  _ = tasks.race(
    () => {
      while Net.write(client.socket, burst.bytes) is :sent and tasks.sleep(10ms) is :woke {}
    },
    () => {
      var replies = List<u8>()
      while Net.read(client.socket, edit replies, 1 << 20) is :ok(_) { replies.clear() }
    },
  )
}

// 400 clients begin with one line, and then keep sending another.
fn flood_the_server(port: net.Port, first_line: Str, request: Str) {
  server = start_server(port, max_files: 1_000)
  var crowd = List.filled_by(400, _ => Client(port))
  for edit each in crowd { each.expect_ok(first_line) }
  tasks.cancel_when(
    () => {
      _ = tasks.sleep(500ms)
      check_prompt("judging, in a flood of {request}", () => judge_and_hear(port))
    },
    () => _ = tasks.map(crowd, each => repeat_request(each, request)),
  )

  _ = exec.stop(server, :kill, 10s)
}

// Spectators who delay each step just a little would still hold up a long job.
fn race_each_flood(port: net.Port) {
  server = start_server(port, max_files: 1_000)
  alone = time_of(() => do_a_long_job(port))
  for request in requests {
    var crowd = List.filled_by(100, _ => Client(port))
    for edit each in crowd { each.expect_ok("UNFOLLOW") }
    crowded = tasks.cancel_when(
      () => time_of(() => do_a_long_job(port)),
      () => _ = tasks.map(crowd, each => repeat_request(each, request)),
    )

    check_not_held_up("a flood of {request}", alone, crowded)
  }

  _ = exec.stop(server, :kill, 10s)
}

fn do_a_long_job(port: net.Port) {
  judge_and_hear(port)
  var team = Client(port)
  _ = team.log_in_and_catch_up(team_token)
  for _ in 0..60 { _ = team.standings() }
}

// A judge and a team log in, and the team hears each of the judge's rejudgments.
fn judge_and_hear(port: net.Port) {
  var judge = new_judge(port), team = Client(port)
  _ = judge.standings()
  var rejudgments =
    team.log_in_and_catch_up(team_token).count(line => line.contains(" REJUDGED 0 "))
  for _ in 0..10 {
    for code in ["MLE", "RTE"] {
      rejudgments += 1
      judge.expect_ok("REJUDGE 0 {code} {rejudgments}")
      while not team.read_line().ends_with(">{code}") {}
    }
  }
}

// One of each way to connect and be turned away. The first never finishes its line.
const bad_openings: List<Text> = [
  "",
  "LOGIN judge guess\n",
  "LOGIN team {rival_token} 999999\n",
  "FOLLOW nonsense\n",
  "FOLLOW now all\nnonsense\n",
  "GET / HTTP/1.1\r\n",
  "x".repeat(5_000),
]

// Sends these bytes, and then keeps its connection busy for as long as it can, again and again.
fn loiter(port: net.Port, opening: Str) {
  while tasks.sleep(100ms) is :woke {
    // The crowd has an address of its own. Otherwise a judge whose LOGIN hasn't arrived yet would
    // look just like one of them, and might be evicted.
    :ok(socket) = Sockets.open(:ipv4) else panic("can't open a socket")
    check(Sockets.bind(socket, "127.0.0.2", 0) is :done, "can't use a second loopback address")
    if Sockets.connect(socket, "127.0.0.1", port) is not :connected { continue }
    var sent = Net.write(socket, opening.bytes)
    while sent is :sent and tasks.sleep(2ms) is :woke { sent = Net.write(socket, "x") }
  }
}

// The server has too few files for this many clients, and it has no reason to keep any of them.
fn loiter_at_the_door(port: net.Port, opening: Str) {
  server = start_server(port, max_files: 200)
  tasks.cancel_when(
    () => {
      _ = tasks.sleep(500ms)
      check_prompt(
        "judging, among clients that sent {opening.first_bytes(20)}",
        () => judge_and_hear(port),
      )
    },
    () => _ = tasks.map_index(300, _ => loiter(port, opening)),
  )

  _ = exec.stop(server, :kill, 10s)
}

// One of each kind of request whose reply may be more than a socket holds.
const long_requests: List<Text> = ["STANDINGS", "FOLLOW 0 all"]

// Asks over and over, reads nothing, and comes back whenever it's dropped, until canceled.
fn ask_and_stall(port: net.Port, opening: Str) {
  while tasks.sleep(100ms) is :woke {
    :ok(socket) = Sockets.open(:ipv4) else panic("can't open a socket")
    check(Sockets.set_option(socket, :receive_buffer, :number(2_048)) is :done, "no small buffer")
    if Sockets.connect(socket, "127.0.0.1", port) is not :connected { continue }
    if Net.write(socket, opening.bytes) is :sent { _ = Net.wait_for_close(socket) }
  }
}

// A judge and a team each get the standings, even if they've closed their sending sides.
fn fetch_standings(port: net.Port) {
  for login in ["LOGIN judge {judge_token}", "LOGIN team {team_token}"] {
    for closes in [false, true] {
      var client = Client(port)
      client.expect_ok(login)
      client.socket.add("STANDINGS\n")
      if closes { Net.shutdown(client.socket) }
      var line = client.read_line()
      while line.starts_with("team ") { line = client.read_line() }
      check(line.starts_with("OK {max_teams} "), "STANDINGS got {line}")
      for _ in 0..max_teams { _ = client.read_line() }
    }
  }
}

// The crowd has the judges' address, and the server can't hold all of the replies that it asks for.
fn stall_the_server(port: net.Port, first_line: Str, request: Str) {
  server = start_server(port, max_files: 1_000, memory: "128M")
  opening = "{first_line}\n" + "{request}\n".repeat(30)
  tasks.cancel_when(
    () => {
      _ = tasks.sleep(2s)
      check_prompt("judging, while nobody reads {request}", () => {
        fetch_standings(port)
        judge_and_hear(port)
      })
    },
    () => _ = tasks.map_index(400, _ => ask_and_stall(port, opening)),
  )

  _ = exec.stop(server, :kill, 10s)
}

// The work takes a fraction of a second, unless it has to wait for the crowd.
fn check_prompt(what: Str, work: fn() fails error.Error) {
  tasks.limit_waits(5s, work) catch e { panic("{what}: {e}") }
}

pub fn try_crowds(port: net.Port) {
  for teams in [2, 20, 40, 100] { arrive_in_the_worst_order(port, teams) }
  start_with_too_many_teams(port)
  for opening in bad_openings { loiter_at_the_door(port, opening) }
  race_each_flood(port)
  for first_line in ["FOLLOW now all", "LOGIN team {rival_token}"] {
    for request in requests { flood_the_server(port, first_line, request) }
    for request in long_requests { stall_the_server(port, first_line, request) }
    small_server = start_server(port, max_files: 200)
    crowd_the_server(port, first_line)
    stop_server(small_server)
  }
}
