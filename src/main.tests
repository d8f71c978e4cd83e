// These tests run the real main on a simulated network, disk and clock.
import server/scenarios { power_loss, start, write_bytes }

with scenarios

fn with_server(scenario: fn()) {
  scenarios.run(main, settings: ["--listen", "127.0.0.1:8090"], scenario)
}

// Sends a line on the named connection, which stays open, and returns the lines that come back.
fn send(connection: Str, line: Str) -> Text {
  write_bytes(connection, "{line}\n", 10s).bytes().utf8_lossy().trim_end()
}

test "teams are added once, and survive a power failure" {
  with_server(() => {
    for name in ["ann", "bo", "ann"] { expect send("judge", "TEAM {name}") == "OK" }
    expect send("judge", "TEAM a:b") == "ERR bad_arguments"

    power_loss()
    start([])
    expect send("fan", "STANDINGS") == "OK 2\nann\nbo"
  })
}

test "a line that isn't a command closes the connection, and the lines after it aren't run" {
  with_server(() => {
    reply = write_bytes("stranger", "HELLO\nSTANDINGS\n", 1s)
    expect reply.bytes() == "ERR unknown_command\n"
    expect reply.is_closed()
    expect send("rambler", "x".repeat(5_000)) == "ERR line_too_long"
  })
}
