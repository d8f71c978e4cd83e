// Runs the real main on a simulated network, disk and clock. The scenes here are about starting,
// stopping and who is let in, and the others are in scenes/.
import server/scenarios { checkpoint, power_loss, send_sigterm, start, wait, write_bytes }
import ./scenes/clients { log_in_as_judge, publish, receive, send, token_of }
import ./scenes/openings { let_ann_score_first, start_contest }

with scenarios

pub fn with_server(scenario: fn()) { with_server_on([], scenario) }

pub fn with_server_on(files: [(Str, [u8])], scenario: fn()) {
  scenarios.run(
    main,
    settings: [
      "--listen",
      "127.0.0.1:8090",
      "JUDGE_TOKENS=jo:{token_of("jo")}",
      "TEAM_TOKENS=ann:{token_of("ann")},bo:{token_of("bo")},cy:{token_of("cy")}",
    ],
    files: files,
    scenario,
  )
}

test "teams are added once, and survive a power failure" {
  with_server(() => {
    log_in_as_judge("judge")
    for name in ["ann", "bo", "ann"] { expect send("judge", "TEAM {name}") == "OK" }
    expect send("judge", "TEAM a:b") == "ERR bad_arguments"

    power_loss()
    start([])
    expect send("fan", "STANDINGS") == "OK 2 open 2\n1 ann 0 0\n1 bo 0 0"
  })
}

test "a line that isn't a command closes the connection, and the lines after it aren't run" {
  with_server(() => {
    reply = write_bytes("stranger", "HELLO\nSTANDINGS\n", 1s)
    expect reply.bytes() == "ERR unknown_command\n"
    expect reply.is_closed()
    expect send("rambler", "x".repeat(5_000)) == "ERR line_too_long"
  })
}

test "bad arguments close the connection if they're on its first line, and not otherwise" {
  with_server(() => {
    let_ann_score_first(rivals: ["bo"])
    first = write_bytes("stranger", "FOLLOW now\nSTANDINGS\n", 1s)
    expect first.bytes() == "ERR bad_arguments\n" and first.is_closed()

    later = write_bytes("fan", "UNFOLLOW\nFOLLOW now\nSTANDINGS\n", 1s)
    expect later.bytes() == "OK\nERR bad_arguments\nOK 2 open 8\n1 ann 1 100 A:100/0/0\n2 bo 0 0\n"
    expect not later.is_closed()
  })
}

test "a line may end with a carriage return, and a number may begin with zeros" {
  with_server(() => {
    let_ann_score_first(rivals: ["bo"])
    expect send("fan", "FOLLOW now all") == "OK 8"
    expect send("colleague", "LOGIN judge {token_of("jo")}\r") == "OK"
    expect send("colleague", "SUBMIT 002 bo B 050\r") == "OK"
    expect receive("fan") == "public 9 SUBMISSION 2 bo B 50"
  })
}

test "a line may have 4,096 bytes, and one more closes the connection" {
  with_server(() => {
    let_ann_score_first(rivals: ["bo"])
    expect send("fan", "UNFOLLOW".pad_end(4_096)) == "OK"
    reply = write_bytes("fan", "{"UNFOLLOW".pad_end(4_097)}\n", 1s)
    expect reply.bytes() == "ERR line_too_long\n" and reply.is_closed()
  })
}

test "only a judge can publish" {
  with_server(() => {
    expect send("fan", "TEAM fans") == "ERR judges_only"
    expect send("ann", "LOGIN team {token_of("ann")}") == "ERR no_such_team"
    log_in_as_judge("judge")
    expect send("judge", "TEAM ann") == "OK"

    expect send("ann", "LOGIN team {token_of("ann")}") == "OK"
    expect send("ann", "TEAM friends") == "ERR judges_only"
    expect send("ann", "LOGIN judge {token_of("ann")}") == "ERR too_late_to_log_in"
  })
}

test "each command is refused to spectators and teams, just when a judge's would be accepted" {
  with_server(() => {
    log_in_as_judge("judge")
    publish("TEAM ann")
    expect send("ann", "LOGIN team {token_of("ann")}") == "OK"
    expect send("fan", "UNFOLLOW") == "OK"

    script = "CONTEST 300 3;TEAM bo;SUBMIT 1 bo A 10;FREEZE;VERDICT 1 WA;REJUDGE 1 AC;END;REVEAL 1"
    for line in script.split(';') {
      before = send("judge", "STANDINGS")
      for client in ["ann", "fan", "newcomer with {line}"] {
        expect send(client, line) == "ERR judges_only"
      }

      expect send("judge", "STANDINGS") == before
      publish(line)
      expect send("judge", "STANDINGS") != before
    }
  })
}

test "a spectator can't log in later, even with a good token, and a judge's token isn't a team's" {
  with_server(() => {
    start_contest()
    publish("FREEZE; SUBMIT 1 ann A 250; VERDICT 1 AC")
    public = send("fan", "STANDINGS")
    expect send("fan", "LOGIN judge {token_of("jo")}") == "ERR too_late_to_log_in"
    expect send("fan", "STANDINGS") == public
    expect send("jo", "LOGIN team {token_of("jo")}") == "ERR bad_token"
  })
}

test "a wrong token, or a team's token for a judge, closes the connection" {
  with_server(() => {
    reply = write_bytes("cheat", "LOGIN judge {each("guess", token_of("ann"))}\nTEAM x\n", 1s)
    expect reply.bytes() == "ERR bad_token\n"
    expect reply.is_closed()
  })
}

test "with no team tokens, nobody can log in as a team" {
  scenarios.run(
    main,
    settings: ["--listen", "127.0.0.1:8090", "JUDGE_TOKENS=ann:{token_of("jo")}"],
    () => {
      start_contest()
      expect send("ann", "LOGIN team {token_of("jo")}") == "ERR bad_token"
    },
  )
}

test "the server won't start if a team has a judge's or another team's token, or a bad name" {
  with_server(() => {
    send_sigterm()
    since = checkpoint()
    tokens = each(
      "ann:{token_of("jo")}",
      "ann:{token_of("ann")},bo:{token_of("ann")}",
      "a/b:{token_of("ann")}",
    )
    start(["TEAM_TOKENS={tokens}"])
    expect since.exit_codes() == [2]
  })
}

test "a silent spectator who follows nothing is dropped, and a silent judge isn't" {
  with_server(() => {
    log_in_as_judge("judge")
    expect send("fan", "STANDINGS") == "OK 0 open 0"
    wait(61s)
    expect write_bytes("fan", "", 1s).is_closed()
    publish("TEAM ann")
  })
}

test "a shutdown doesn't wait for subscribers" {
  with_server(() => {
    expect send("fan", "FOLLOW now all") == "OK 0"
    since = checkpoint()
    send_sigterm()
    expect since.exit_codes() == [0]
    expect checkpoint().at - since.at < 1_000
  })
}
