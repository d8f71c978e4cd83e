// Scenes about following a feed, and about a team's own.
import server/scenarios { kill, start, wait, write_bytes_until }
import ../main { with_server }
import ./clients { host, publish, receive, send, standings_rows, token_of }
import ./openings { let_ann_score_first, start_contest }

with scenarios

// ## Subscribers

test "a subscriber hears notices as they happen, however long it's silent, until it unfollows" {
  with_server(() => {
    start_contest()
    expect send("fan", "FOLLOW now team:ann") == "OK 3"
    wait(2h)
    publish("SUBMIT 1 bo A 120; SUBMIT 2 ann A 121")
    expect receive("fan") == "public 5 SUBMISSION 2 ann A 121"

    expect send("fan", "UNFOLLOW") == "OK"
    publish("VERDICT 2 WA")
    expect receive("fan") == ""
  })
}

test "an earlier submission withdraws a first solve, and its compile error gives that back" {
  with_server(() => {
    let_ann_score_first(rivals: ["bo"])
    expect send("fan", "FOLLOW 7 all") == "OK 7\npublic 8 FIRST A ann 1"
    expect host("SUBMIT 2 bo A 90") == "OK\n9 SUBMISSION 2 bo A 90\n10 FIRST A"
    expect host("VERDICT 2 CE") == "OK\n11 VERDICT 2 bo A 90 CE\n12 FIRST A ann 1"
    expect standings_rows("newcomer") == "1 ann 1 100 A:100/0/0\n2 bo 0 0"
  })
}

test "a topic names just one team, even if that's called all, or differs from another by case" {
  with_server(() => {
    let_ann_score_first(rivals: ["bo"])
    publish("TEAM all; TEAM Ann; SUBMIT 2 all B 50; SUBMIT 3 Ann B 60")
    expect send("all's fan", "FOLLOW 8 team:all")
      == "OK 8\npublic 9 TEAM all\npublic 11 SUBMISSION 2 all B 50"
    expect send("ann's fan", "FOLLOW 8 team:ann") == "OK 8"
  })
}

test "a FOLLOW replaces the subscription, unless it's refused" {
  with_server(() => {
    let_ann_score_first(rivals: ["bo"])
    expect send("fan", "FOLLOW now problem:B") == "OK 8"
    expect send("fan", "FOLLOW 0 team:zed") == "ERR no_such_team"
    expect send("fan", "FOLLOW 99 all") == "ERR no_such_notice"
    publish("SUBMIT 2 bo A 110; SUBMIT 3 bo B 120")
    expect receive("fan") == "public 10 SUBMISSION 3 bo B 120"

    expect send("fan", "FOLLOW now team:ann") == "OK 10"
    publish("VERDICT 3 WA")
    expect receive("fan") == ""
  })
}

test "a subscriber carries on from where it was, after a crash" {
  with_server(() => {
    start_contest()
    publish("SUBMIT 1 bo A 20; VERDICT 1 WA")
    kill()
    start([])
    expect send("fan", "FOLLOW 4 all") == "OK 4\npublic 5 VERDICT 1 bo A 20 WA"
  })
}

test "a subscriber that stops reading holds nobody up, and misses nothing" {
  set_time_limit(120s)
  with_server(() => {
    start_contest()
    name = "n".repeat(40)
    publish("TEAM {name}")
    expect send("slow", "FOLLOW now all") == "OK 4"

    // These notices take more than the 64 KB that the simulated socket holds.
    lines = List.filled_by(1_000, id => "SUBMIT {id} {name} A 10\n")
    replies = write_bytes_until("judge", lines.join(""), 30s, reply => reply.bytes().size >= 3_000)
    expect replies.bytes() == "OK\n".repeat(1_000)

    expected = List.filled_by(1_000, id => "public {id + 5} SUBMISSION {id} {name} A 10")
    expect receive("slow") == expected.join("\n")
  })
}

// ## A team's own feed

test "a team hears a verdict on each of its connections" {
  with_server(() => {
    start_contest()
    for i in 0..4 {
      expect send("ann-{i}", "LOGIN team {token_of("ann")}") == "OK"
    }

    wait(5m)
    publish("FREEZE; SUBMIT 1 ann A 250; VERDICT 1 WA")
    for i in 0..4 { expect receive("ann-{i}") == "team 1 VERDICT 1 ann A 250 WA" }
  })
}

test "a team that follows itself hears its own feed and the public's, each in order" {
  with_server(() => {
    let_ann_score_first(rivals: ["bo"])
    expect send("ann", "LOGIN team {token_of("ann")} 3") == "OK"
    expect send("ann", "FOLLOW now team:ann") == "OK 8"
    publish("SUBMIT 2 ann B 110; VERDICT 2 AC")

    heard = receive("ann")
    expect heard.lines().filter(line => line.starts_with("team ")).join("\n") == """
      team 4 VERDICT 2 ann B 110 AC
      team 5 SCORE ann 2 210
      team 6 RANK ann 1
      """
    expect heard.lines().filter(line => not line.starts_with("team ")).join("\n") == """
      public 9 SUBMISSION 2 ann B 110
      public 10 VERDICT 2 ann B 110 AC
      public 11 SCORE ann 2 210
      public 12 FIRST B ann 2
      """
  })
}

test "a team that was offline hears the verdicts that it missed" {
  with_server(() => {
    start_contest()
    publish("FREEZE; SUBMIT 1 ann A 250; VERDICT 1 WA; REJUDGE 1 TLE")
    login = "LOGIN team {token_of("ann")}"
    rejudgment = "team 2 REJUDGED 1 ann A 250 WA>TLE"
    expect send("laptop", login) == "OK\nteam 1 VERDICT 1 ann A 250 WA\n{rejudgment}"
    expect send("tablet", "{login} 3") == "ERR no_such_notice"
    expect send("phone", "{login} 1") == "OK\n{rejudgment}"
  })
}

test "a team's backlog of many batches arrives whole, from wherever it left off" {
  set_time_limit(120s)
  with_server(() => {
    start_contest()
    publish("FREEZE; SUBMIT 1 ann A 250; VERDICT 1 WA")
    lines = List.filled_by(600, i => "REJUDGE 1 {["TLE", "WA"][i % 2]} {i + 1}\n").join("")
    replies = write_bytes_until("judge", lines, 30s, reply => reply.bytes().size >= 1_800)
    expect replies.bytes() == "OK\n".repeat(600)

    notices = List.filled_by(
      600,
      i => "team {i + 2} REJUDGED 1 ann A 250 {if i % 2 == 0 { "WA>TLE" } else { "TLE>WA" }}",
    )
    for after in [1, 345, 601] {
      reply = send("ann after {after}", "LOGIN team {token_of("ann")} {after}")
      expect reply == "OK\n{notices[after - 1..].join("\n")}".trim_end()
    }
  })
}
