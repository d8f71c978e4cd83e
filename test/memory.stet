// Fills the server's memory, and then does what README.md says.
import net
import settings
import ../src/terms { max_teams }
import ./driver { Client, check, new_judge, publish, start_server, stop_server, team_name }

// Each rejudgment moves every team. Returns the first that can't be saved.
fn rejudge_until_full(edit judge: Client) -> Text {
  for ordinal in 1..10_000 {
    line = "REJUDGE 0 {["WA", "AC"][ordinal % 2]} {ordinal}"
    reply = judge.ask(line)
    if reply == "ERR not_saved" { return line }
    check(reply == "OK", "{line} got {reply}")
  }

  panic("memory never filled up")
}

// The latest notice's number, and the standings.
fn progress(port: net.Port) -> (Text, List<Text>) {
  (new_judge(port).ask("FOLLOW now ranks"), new_judge(port).standings())
}

fn main() {
  port = settings.port("PORT") else panic("PORT isn't set")
  small = start_server(port, max_files: 200, folder: "full", memory: "32M")
  var judge = new_judge(port)
  judge.expect_ok("CONTEST 300 1")
  publish(port, List.filled_by(max_teams, team => "TEAM {team_name(team)}"))
  for line in ["SUBMIT 0 ann A 1", "VERDICT 0 WA"] { judge.expect_ok(line) }
  refused = rejudge_until_full(edit judge)
  before = progress(port)
  stop_server(small)

  large = start_server(port, max_files: 200, folder: "full", memory: "64M")
  check(progress(port) == before, "the restart changed the contest")
  new_judge(port).expect_ok(refused)
  check(progress(port).1 != before.1, "{refused} had no effect")
  stop_server(large)
}
