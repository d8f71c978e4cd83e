// These tests run the real main on a simulated network, disk and clock.
import server/scenarios {
  checkpoint, kill, power_loss, send_sigterm, start, wait, write_bytes, write_bytes_until,
}
import ./scenes/clients { log_in_as_judge, publish, receive, send, standings_rows, token_of }
import ./scenes/openings { start_contest }

with scenarios

pub fn with_server(scenario: fn()) { with_server_on([], scenario) }

pub fn with_server_on(files: [(Str, [u8])], scenario: fn()) {
  scenarios.run(
    main,
    settings: [
      "--listen",
      "127.0.0.1:8090",
      "JUDGE_TOKENS=jo:{token_of("jo")}",
      "TEAM_TOKENS=ann:{token_of("ann")},bo:{token_of("bo")},cy:{token_of("cy")}",
    ],
    files: files,
    scenario,
  )
}

test "teams are added once, and survive a power failure" {
  with_server(() => {
    log_in_as_judge("judge")
    for name in ["ann", "bo", "ann"] { expect send("judge", "TEAM {name}") == "OK" }
    expect send("judge", "TEAM a:b") == "ERR bad_arguments"

    power_loss()
    start([])
    expect send("fan", "STANDINGS") == "OK 2 open 2\n1 ann 0 0\n1 bo 0 0"
  })
}

test "a line that isn't a command closes the connection, and the lines after it aren't run" {
  with_server(() => {
    reply = write_bytes("stranger", "HELLO\nSTANDINGS\n", 1s)
    expect reply.bytes() == "ERR unknown_command\n"
    expect reply.is_closed()
    expect send("rambler", "x".repeat(5_000)) == "ERR line_too_long"
  })
}

test "only a judge can publish" {
  with_server(() => {
    expect send("fan", "TEAM fans") == "ERR judges_only"
    expect send("ann", "LOGIN team {token_of("ann")}") == "ERR no_such_team"
    log_in_as_judge("judge")
    expect send("judge", "TEAM ann") == "OK"

    expect send("ann", "LOGIN team {token_of("ann")}") == "OK"
    expect send("ann", "TEAM friends") == "ERR judges_only"
    expect send("ann", "LOGIN judge {token_of("ann")}") == "ERR too_late_to_log_in"
  })
}

test "each command is refused to spectators and teams, just when a judge's would be accepted" {
  with_server(() => {
    log_in_as_judge("judge")
    publish("TEAM ann")
    expect send("ann", "LOGIN team {token_of("ann")}") == "OK"
    expect send("fan", "UNFOLLOW") == "OK"

    script = "CONTEST 300 3;TEAM bo;SUBMIT 1 bo A 10;FREEZE;VERDICT 1 WA;REJUDGE 1 AC;END;REVEAL 1"
    for line in script.split(';') {
      before = send("judge", "STANDINGS")
      for client in ["ann", "fan", "newcomer with {line}"] {
        expect send(client, line) == "ERR judges_only"
      }

      expect send("judge", "STANDINGS") == before
      publish(line)
      expect send("judge", "STANDINGS") != before
    }
  })
}

test "a spectator can't log in later, even with a good token, and a judge's token isn't a team's" {
  with_server(() => {
    start_contest()
    publish("FREEZE; SUBMIT 1 ann A 250; VERDICT 1 AC")
    public = send("fan", "STANDINGS")
    expect send("fan", "LOGIN judge {token_of("jo")}") == "ERR too_late_to_log_in"
    expect send("fan", "STANDINGS") == public
    expect send("jo", "LOGIN team {token_of("jo")}") == "ERR bad_token"
  })
}

test "a wrong token, or a team's token for a judge, closes the connection" {
  with_server(() => {
    reply = write_bytes("cheat", "LOGIN judge {each("guess", token_of("ann"))}\nTEAM x\n", 1s)
    expect reply.bytes() == "ERR bad_token\n"
    expect reply.is_closed()
  })
}

test "with no team tokens, nobody can log in as a team" {
  scenarios.run(
    main,
    settings: ["--listen", "127.0.0.1:8090", "JUDGE_TOKENS=ann:{token_of("jo")}"],
    () => {
      start_contest()
      expect send("ann", "LOGIN team {token_of("jo")}") == "ERR bad_token"
    },
  )
}

test "the server won't start if a team has a judge's or another team's token, or a bad name" {
  with_server(() => {
    send_sigterm()
    since = checkpoint()
    tokens = each(
      "ann:{token_of("jo")}",
      "ann:{token_of("ann")},bo:{token_of("ann")}",
      "a/b:{token_of("ann")}",
    )
    start(["TEAM_TOKENS={tokens}"])
    expect since.exit_codes() == [2]
  })
}

test "a subscriber hears notices as they happen, however long it's silent, until it unfollows" {
  with_server(() => {
    start_contest()
    expect send("fan", "FOLLOW now team:ann") == "OK 3"
    wait(2h)
    publish("SUBMIT 1 bo A 120; SUBMIT 2 ann A 121")
    expect receive("fan") == "public 5 SUBMISSION 2 ann A 121"

    expect send("fan", "UNFOLLOW") == "OK"
    publish("VERDICT 2 WA")
    expect receive("fan") == ""
  })
}

test "a silent spectator who follows nothing is dropped, and a silent judge isn't" {
  with_server(() => {
    log_in_as_judge("judge")
    expect send("fan", "STANDINGS") == "OK 0 open 0"
    wait(61s)
    expect write_bytes("fan", "", 1s).is_closed()
    publish("TEAM ann")
  })
}

test "a subscriber carries on from where it was, after a crash" {
  with_server(() => {
    start_contest()
    publish("SUBMIT 1 bo A 20; VERDICT 1 WA")
    kill()
    start([])
    expect send("fan", "FOLLOW 4 all") == "OK 4\npublic 5 VERDICT 1 bo A 20 WA"
  })
}

test "a shutdown doesn't wait for subscribers" {
  with_server(() => {
    expect send("fan", "FOLLOW now all") == "OK 0"
    since = checkpoint()
    send_sigterm()
    expect since.exit_codes() == [0]
    expect checkpoint().at - since.at < 1_000
  })
}

test "a mistyped minute is refused, and leaves the contest open and its id free" {
  with_server(() => {
    start_contest()
    expect send("judge", "SUBMIT 2 bo A 255") == "ERR not_frozen"
    expect send("judge", "STANDINGS") == "OK 2 open 3\n1 ann 0 0\n1 bo 0 0"
    publish("SUBMIT 2 bo A 25; VERDICT 2 AC")
    expect standings_rows("fan") == "1 bo 1 25 A:25/0/0\n2 ann 0 0"
  })
}

test "during the freeze, a judge hears of a first solve and a spectator doesn't" {
  with_server(() => {
    start_contest()
    publish("FREEZE; SUBMIT 1 bo A 250")
    log_in_as_judge("screen")
    for client in ["screen", "fan"] { expect send(client, "FOLLOW now all") == "OK 5" }
    publish("VERDICT 1 AC")
    expect receive("fan") == ""
    expect receive("screen") == """
      judges 6 VERDICT 1 bo A 250 AC
      judges 7 SCORE bo 1 250
      judges 8 RANKS ann:1>2
      judges 9 FIRST A bo 1
      """
    expect send("fan", "STANDINGS") == "OK 2 frozen 5\n1 ann 0 0\n1 bo 0 0 A:-/0/1"
  })
}

test "a team hears its own hidden verdicts, and no other team's" {
  with_server(() => {
    start_contest()
    expect send("ann", "LOGIN team {token_of("ann")}") == "OK"
    expect send("bo", "LOGIN team {token_of("bo")}") == "OK"
    expect send("ann", "UNFOLLOW") == "OK"
    wait(4h)
    publish("FREEZE; SUBMIT 1 ann A 250; SUBMIT 2 bo A 251")
    expect send("bo", "FOLLOW now all team:ann") == "OK 6"

    publish("VERDICT 1 AC; VERDICT 2 WA")
    expect receive("ann")
      == "team 1 VERDICT 1 ann A 250 AC\nteam 2 SCORE ann 1 250\nteam 3 RANK ann 1"
    expect receive("bo") == "team 1 VERDICT 2 bo A 251 WA"
  })
}

// Returns every byte that ann and two spectators are sent, while the judges publish a secret about
// bo. Between them, they send each kind of request that isn't a judge's.
fn seen_by_outsiders(secret: Str) -> List<Text> {
  var seen = List<Text>()
  with_server(() => {
    start_contest()
    publish("SUBMIT 1 bo B 10; VERDICT 1 AC; FREEZE; SUBMIT 2 bo A 250; SUBMIT 3 ann A 251")
    login = "LOGIN team {token_of("ann")}"
    seen.push(send("ann", login))
    for client in ["ann", "fan"] { seen.push(send(client, "FOLLOW 0 all")) }

    // A hidden verdict mustn't put off the moment when an idle client is dropped.
    seen.push(send("idler", "STANDINGS"))
    wait(40s)
    publish(secret)
    wait(25s)
    expect write_bytes("idler", "", 1s).is_closed()

    publish("VERDICT 3 AC; SUBMIT 4 bo A 252; END")
    for client in ["ann", "fan"] {
      seen.push(receive(client))
      for line in [
        "STANDINGS",
        "FOLLOW now ranks",
        "FOLLOW 0 team:bo problem:A",
        "FOLLOW 15 all",
        "VERDICT 2 WA",
        "REJUDGE 2 WA",
        "REVEAL 1",
        "NEXT",
        "UNFOLLOW",
      ] {
        seen.push(send(client, line))
      }
    }

    for after in 0..7 { seen.push(send("ann after {after}", "{login} {after}")) }
  })

  seen
}

test "no reply or notice, not even the reply to LOGIN, tells of another team's hidden verdicts" {
  set_time_limit(120s)
  secret = each("VERDICT 2 AC", "VERDICT 2 WA; REJUDGE 2 AC; REJUDGE 1 TLE; REJUDGE 2 CE 2")
  seen = seen_by_outsiders(secret)
  expect seen == seen_by_outsiders("FREEZE")
  expect seen.last_items(4)
    == ["OK", "ERR no_such_notice", "ERR no_such_notice", "ERR no_such_notice"]
}

test "a team hears a verdict on each of its connections" {
  with_server(() => {
    start_contest()
    for i in 0..4 {
      expect send("ann-{i}", "LOGIN team {token_of("ann")}") == "OK"
    }

    wait(5m)
    publish("FREEZE; SUBMIT 1 ann A 250; VERDICT 1 WA")
    for i in 0..4 { expect receive("ann-{i}") == "team 1 VERDICT 1 ann A 250 WA" }
  })
}

test "a team that was offline hears the verdicts that it missed" {
  with_server(() => {
    start_contest()
    publish("FREEZE; SUBMIT 1 ann A 250; VERDICT 1 WA; REJUDGE 1 TLE")
    login = "LOGIN team {token_of("ann")}"
    rejudgment = "team 2 REJUDGED 1 ann A 250 WA>TLE"
    expect send("laptop", login) == "OK\nteam 1 VERDICT 1 ann A 250 WA\n{rejudgment}"
    expect send("tablet", "{login} 3") == "ERR no_such_notice"
    expect send("phone", "{login} 1") == "OK\n{rejudgment}"
  })
}

test "a team's backlog of many batches arrives whole, from wherever it left off" {
  set_time_limit(120s)
  with_server(() => {
    start_contest()
    publish("FREEZE; SUBMIT 1 ann A 250; VERDICT 1 WA")
    lines = List.filled_by(600, i => "REJUDGE 1 {["TLE", "WA"][i % 2]} {i + 1}\n").join("")
    replies = write_bytes_until("judge", lines, 30s, reply => reply.bytes().size >= 1_800)
    expect replies.bytes() == "OK\n".repeat(600)

    notices = List.filled_by(
      600,
      i => "team {i + 2} REJUDGED 1 ann A 250 {if i % 2 == 0 { "WA>TLE" } else { "TLE>WA" }}",
    )
    for after in [1, 345, 601] {
      reply = send("ann after {after}", "LOGIN team {token_of("ann")} {after}")
      expect reply == "OK\n{notices[after - 1..].join("\n")}".trim_end()
    }
  })
}

test "a subscriber that stops reading holds nobody up, and misses nothing" {
  set_time_limit(120s)
  with_server(() => {
    start_contest()
    name = "n".repeat(40)
    publish("TEAM {name}")
    expect send("slow", "FOLLOW now all") == "OK 4"

    // These notices take more than the 64 KB that the simulated socket holds.
    lines = List.filled_by(1_000, id => "SUBMIT {id} {name} A 10\n")
    replies = write_bytes_until("judge", lines.join(""), 30s, reply => reply.bytes().size >= 3_000)
    expect replies.bytes() == "OK\n".repeat(1_000)

    expected = List.filled_by(1_000, id => "public {id + 5} SUBMISSION {id} {name} A 10")
    expect receive("slow") == expected.join("\n")
  })
}
