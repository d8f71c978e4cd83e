// Crowds that follow the ranks, and read all that they're sent. Each of the first solutions in a
// contest moves nearly every team, so its notice is as long as any can be.
import crc
import net
import tasks
import ../src/terms { max_teams }
import ./driver {
  Client, check, check_not_held_up, new_judge, publish, start_server, stop_server, team_name,
  time_of, token_of,
}

const crowd_size = 400
const solutions = 50

// For each solution, a judge and the team log in, and the team hears the verdict.
fn judge_solutions(port: net.Port, first_team: Int) {
  for team in first_team..first_team + solutions {
    var screen = Client(port)
    screen.expect_ok("LOGIN team {token_of(team)}")
    new_judge(port).expect_ok("VERDICT {team} AC")
    check(screen.read_line().ends_with(" AC"), "team {team} didn't hear its verdict")
  }
}

type Listener { client: Client, lines: Int = 0, checksum: u32 = 0 }

fn Listener.hear_out(edit self) {
  loop {
    line = @client.read_line()
    if line.ends_with(" PHASE frozen") { return }
    @lines += 1
    @checksum = crc.crc32(@checksum, line)
  }
}

fn listen_to_solutions(port: net.Port, kind: Str) {
  // The teams that listen come after those that solve the problem.
  first_listener = 2 * solutions
  server = start_server(port, max_files: 2_000, teams: first_listener + crowd_size, folder: kind)
  new_judge(port).expect_ok("CONTEST 300 1")
  publish(port, List.filled_by(max_teams, team => "TEAM {team_name(team)}"))
  publish(port, List.filled_by(2 * solutions, id => "SUBMIT {id} {team_name(id)} A {1 + id / 5}"))
  alone = time_of(() => judge_solutions(port, 0))

  var crowd = List.filled_by(crowd_size, _ => Listener { client: Client(port) }), position = ""
  for i in 0..crowd_size {
    edit client = crowd[i].client
    if kind == "teams" {
      client.expect_ok("LOGIN team {token_of(first_listener + i)}")
    }

    position = client.ask("FOLLOW now ranks").trim_prefix("OK ")
  }

  _ = tasks.all(
    () => tasks.each(edit crowd, (_, listener) => listener.hear_out()),
    () => {
      check_not_held_up("listening {kind}", alone, time_of(() => judge_solutions(port, solutions)))
      new_judge(port).expect_ok("FREEZE")
    },
  )

  var latecomer = Listener { client: Client(port) }
  latecomer.client.expect_ok("FOLLOW {position} ranks")
  latecomer.hear_out()
  check(latecomer.lines == solutions, "the feed has {latecomer.lines} changes of rank")
  check(crowd.all(each => each.checksum == latecomer.checksum), "some {kind} heard something else")
  stop_server(server)
}

pub fn try_listeners(port: net.Port) {
  for kind in ["spectators", "teams"] { listen_to_solutions(port, kind) }
}
