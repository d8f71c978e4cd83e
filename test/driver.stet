// Starts the built server, and talks to it on real sockets.
import error
import exec
import net
import tasks
import ../src/terms { max_teams }

pub const judge_token: Literal = "judge-0123456789abcdef"
pub const team_token: Literal = "team-0123456789abcdef"
pub const rival_token: Literal = "rival-0123456789abcdef"

// Apart from ann and bo, who log in, the teams have names of the greatest length.
pub fn team_name(team: Int) -> Text {
  match team {
    0 => "ann"
    1 => "bo"
    else => "{team}".pad_start(40, 't')
  }
}

pub fn token_of(team: Int) -> Text {
  match team {
    0 => team_token
    1 => rival_token
    else => "{team}-0123456789abcdef"
  }
}

pub fn check(holds: Bool, complaint: Str) {
  if not holds { panic("{complaint}") }
}

// `teams` is how many have a token.
pub fn launch(
  port: net.Port,
  max_files: Int,
  teams: Size,
  folder: Str = "data",
  memory: Str = "1G",
) -> exec.Child {
  team_tokens = List.filled_by(teams, team => "{team_name(team)}:{token_of(team)}")
  program = Env.get("PROGRAM") else panic("PROGRAM isn't set")
  options = exec.Start {
    output: :pipe,
    error: :inherit,
    settings: [
      exec.EnvVar { name: "JUDGE_TOKENS", value: "jo:{judge_token}" },
      exec.any_env("TEAM_TOKENS", team_tokens.join(",")),
      exec.any_env("STET_MEMORY", memory),
    ],
    limits: [exec.ResourceLimit { resource: :files, soft: max_files, hard: max_files }],
  }

  command = exec.any_program(program, ["--listen", "127.0.0.1:{port}", "--data", folder])
  :started(server) = exec.start(command, options) else panic("the server didn't start")
  server
}

pub fn start_server(
  port: net.Port,
  max_files: Int,
  teams: Size = 2,
  folder: Str = "data",
  memory: Str = "1G",
) -> exec.Child {
  server = launch(port, max_files, teams, folder, memory)
  check(Exec.stream(server, :output)?.next() is not none, "the server didn't listen")
  server
}

pub fn stop_server(server: exec.Child) {
  check(exec.stop(server, :term, 10s) is :exited(0), "the server didn't stop cleanly")
}

pub unique type Client { pub socket: net.Conn, unread: List<u8> = [] }

pub fn Client.new(port: net.Port) -> Client { Client { socket: net.connect("127.0.0.1", port) } }

pub fn Client.read_line(edit self) -> Text {
  loop {
    if @unread.find('\n') is some(end) {
      line = @unread[..end].utf8_lossy()
      @unread.remove_range(0, end + 1)
      return line
    }

    @unread.extend(@socket.next() else panic("the server closed the connection"))
  }
}

pub fn Client.ask(edit self, line: Str) -> Text {
  @socket.add("{line}\n".bytes)
  @read_line()
}

pub fn Client.expect_ok(edit self, line: Str) {
  reply = @ask(line)
  check(reply.starts_with("OK"), "{line} got {reply}")
}

// Logs a team in, and returns the notices that were already in its own feed. Nothing marks their
// end, but the server only answers a request once it has sent them, and UNFOLLOW changes nothing.
pub fn Client.log_in_and_catch_up(edit self, token: Str) -> List<Text> {
  @expect_ok("LOGIN team {token}")
  var backlog = List<Text>(), line = @ask("UNFOLLOW")
  while line != "OK" {
    backlog.push(line)
    line = @read_line()
  }

  backlog
}

pub fn Client.standings(edit self) -> List<Text> {
  @expect_ok("STANDINGS")
  List.filled_by(max_teams, _ => @read_line())
}

pub fn new_judge(port: net.Port) -> Client {
  var judge = Client(port)
  judge.expect_ok("LOGIN judge {judge_token}")
  judge
}

// Shares the lines among 20 judges, who publish at the same time.
pub fn publish(port: net.Port, lines: [Text]) {
  _ = tasks.map_index(20, first => {
    var judge = new_judge(port)
    for at in first..lines.size by 20 { judge.expect_ok(lines[at]) }
  })
}

pub fn time_of(work: fn() fails error.Error) -> Duration {
  began = Clock.monotonic()
  work()
  Clock.monotonic() - began
}

// Each time is for the same work, so this holds on a slow machine too.
pub fn check_not_held_up(crowd: Str, alone: Duration, crowded: Duration) {
  check(crowded < alone * 4 + 1s, "{crowd} made {alone} of work take {crowded}")
}
