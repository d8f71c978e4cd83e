// Runs the built server on real sockets: a contest with all the teams and problems that it allows,
// and then a crowd of spectators, or one team, that takes every connection that it can.
//
// It starts in an empty folder, with the program's path in PROGRAM and a free port in PORT.
import exec
import file_details
import net
import random
import settings
import tasks
import ../src/terms { max_problems, max_teams, problem_letter }

const judge_token: Literal = "judge-0123456789abcdef"
const team_token: Literal = "team-0123456789abcdef"
const rival_token: Literal = "rival-0123456789abcdef"
const submissions = 10_000
const hidden_submissions = 2_000

// Apart from ann and bo, who log in, the teams have names of the greatest length.
fn team_name(team: Int) -> Text {
  match team {
    0 => "ann"
    1 => "bo"
    else => "{team}".pad_start(40, 't')
  }
}

fn check(holds: Bool, complaint: Str) {
  if not holds { panic("{complaint}") }
}

fn start_server(port: net.Port, max_files: Int) -> exec.Child {
  program = Env.get("PROGRAM") else panic("PROGRAM isn't set")
  options = exec.Start {
    output: :pipe,
    error: :inherit,
    settings: [
      exec.EnvVar { name: "JUDGE_TOKENS", value: "jo:{judge_token}" },
      exec.EnvVar { name: "TEAM_TOKENS", value: "ann:{team_token},bo:{rival_token}" },
    ],
    limits: [exec.ResourceLimit { resource: :files, soft: max_files, hard: max_files }],
  }

  command = exec.any_program(program, ["--listen", "127.0.0.1:{port}"])
  :started(server) = exec.start(command, options) else panic("the server didn't start")
  check(Exec.stream(server, :output)?.next() is not none, "the server didn't listen")
  server
}

fn stop_server(server: exec.Child) {
  check(exec.stop(server, :term, 10s) is :exited(0), "the server didn't stop cleanly")
}

unique type Client { socket: net.Conn, unread: List<u8> = [] }

fn Client.new(port: net.Port) -> Client { Client { socket: net.connect("127.0.0.1", port) } }

fn Client.read_line(edit self) -> Text {
  loop {
    if @unread.find('\n') is some(end) {
      line = @unread[..end].utf8_lossy()
      @unread.remove_range(0, end + 1)
      return line
    }

    @unread.extend(@socket.next() else panic("the server closed the connection"))
  }
}

fn Client.ask(edit self, line: Str) -> Text {
  @socket.add("{line}\n".bytes)
  @read_line()
}

fn Client.expect_ok(edit self, line: Str) {
  reply = @ask(line)
  check(reply.starts_with("OK"), "{line} got {reply}")
}

fn Client.standings(edit self) -> List<Text> {
  @expect_ok("STANDINGS")
  List.filled_by(max_teams, _ => @read_line())
}

fn new_judge(port: net.Port) -> Client {
  var judge = Client(port)
  judge.expect_ok("LOGIN judge {judge_token}")
  judge
}

// Shares the lines among 20 judges, who publish at the same time.
fn publish(port: net.Port, lines: [Text]) {
  _ = tasks.map_index(20, first => {
    var judge = new_judge(port)
    for at in first..lines.size by 20 { judge.expect_ok(lines[at]) }
  })
}

fn submit_and_judge(port: net.Port, first_id: Int, count: Size, first_minute: Int) {
  var rng = random.new(u64(first_id))
  publish(port, List.filled_by(count, i => {
    problem = problem_letter(rng.below(max_problems))
    "SUBMIT {first_id + i} {team_name(i % max_teams)} {problem} {first_minute + rng.below(60)}"
  }))

  publish(port, List.filled_by(count, i => {
    "VERDICT {first_id + i} {if rng.below(2) == 0 { "AC" } else { "WA" }}"
  }))
}

fn play_a_large_contest(port: net.Port) {
  var judge = new_judge(port)
  judge.expect_ok("CONTEST 300 {max_problems}")
  publish(port, List.filled_by(max_teams, team => "TEAM {team_name(team)}"))
  submit_and_judge(port, 0, submissions - hidden_submissions, first_minute: 0)
  submit_and_judge(port, submissions, hidden_submissions, first_minute: 240)
  check(Client(port).standings() != new_judge(port).standings(), "nothing was hidden")

  judge.expect_ok("END")
  for step in 1..=hidden_submissions { judge.expect_ok("REVEAL {step}") }
  var fan = Client(port)
  check(fan.standings() == judge.standings(), "the final standings differ")

  fan.expect_ok("FOLLOW 0 all")
  var verdicts = 0
  loop {
    line = fan.read_line()
    if line.contains(" VERDICT ") { verdicts += 1 }
    if line.ends_with(" PHASE final") { break }
  }

  check(verdicts == submissions, "the public feed has {verdicts} verdicts")
}

// The server has too few files for this many clients, which each begin with the given line.
fn crowd_the_server(port: net.Port, first_line: Str) {
  var crowd = List<Client>()
  for _ in 0..300 {
    var fan = Client(port)
    if fan.ask(first_line) == "ERR server_full" { break }
    crowd.push(fan)
  }

  check(crowd.size < 300, "the server never filled up")
  var team = Client(port)
  team.expect_ok("LOGIN team {team_token}")
  check(team.read_line().starts_with("team 1 VERDICT"), "the team didn't hear its verdict")
  new_judge(port).expect_ok("END")

  // A spectator's place is free again once it leaves.
  crowd.truncate(crowd.size - 1)
  for _ in 0..100 {
    var fan = Client(port)
    if fan.ask("FOLLOW now all").starts_with("OK") { return }
    _ = tasks.sleep(100ms)
  }

  panic("a spectator's place was never freed")
}

// The saved contest holds the hidden verdicts, so no other user of the machine may read it.
fn check_data_is_private() {
  folder = file_details.metadata("data", follow: true) else panic("there's no data folder")
  check((folder.mode & 0o077) == 0, "others can open the data folder")
}

fn main() {
  port = settings.port("PORT") else panic("PORT isn't set")
  server = start_server(port, max_files: 1_000)
  play_a_large_contest(port)
  stop_server(server)
  check_data_is_private()

  for first_line in ["FOLLOW now all", "LOGIN team {rival_token}"] {
    small_server = start_server(port, max_files: 200)
    crowd_the_server(port, first_line)
    stop_server(small_server)
  }
}
