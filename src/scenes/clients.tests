// Helpers that play the server's clients. Each connection has a name, and opens when it's first
// used.
import server/scenarios { close, kill, start, write_bytes }

pub fn token_of(name: Str) -> Text { "{name}-0123456789abcdef" }

// Sends a line on the named connection, which stays open, and returns the lines that come back.
pub fn send(connection: Str, line: Str) -> Text {
  write_bytes(connection, "{line}\n", 10s).bytes().utf8_lossy().trim_end()
}

pub fn receive(connection: Str) -> Text {
  write_bytes(connection, "", 1s).bytes().utf8_lossy().trim_end()
}

pub fn standings_rows(connection: Str) -> Text { send(connection, "STANDINGS").cut('\n').1 else "" }

// Logs a team in, and returns its own notices after that number, with semicolons between them.
pub fn own_feed(team: Str, after: Int) -> Text {
  lines = send("{team}'s screen", "LOGIN team {token_of(team)} {after}").lines()
  close("{team}'s screen")
  expect lines[0] == "OK"
  lines[1..].map(line => line.strip_prefix("team ") else panic("{line} isn't its own")).join("; ")
}

// ## The judge

pub fn log_in_as_judge(connection: Str) {
  expect send(connection, "LOGIN judge {token_of("jo")}") == "OK"
}

// Sends commands, with semicolons between them, on the connection named "judge".
pub fn publish(script: Str) {
  for line in script.split(';') { expect send("judge", line) == "OK" }
}

// Sends a judge's command, and returns its reply and the public notices that it led to.
pub fn host(line: Str) -> Text {
  expect send("audience", "FOLLOW now all").starts_with("OK")
  reply = send("judge", line)
  notices = receive("audience")
  close("audience")
  "{reply}\n{notices}".trim_end().replace("public ", "")
}

pub fn restart() {
  kill()
  start([])
  close("judge")
  log_in_as_judge("judge")
}
