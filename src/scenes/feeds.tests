// Scenes about following a feed, and about a team's own.
import server/scenarios { kill, start, wait, write_bytes_until }
import ../main { with_server }
import ./clients { publish, receive, send, token_of }
import ./openings { start_contest }

with scenarios

// ## Subscribers

test "a subscriber hears notices as they happen, however long it's silent, until it unfollows" {
  with_server(() => {
    start_contest()
    expect send("fan", "FOLLOW now team:ann") == "OK 3"
    wait(2h)
    publish("SUBMIT 1 bo A 120; SUBMIT 2 ann A 121")
    expect receive("fan") == "public 5 SUBMISSION 2 ann A 121"

    expect send("fan", "UNFOLLOW") == "OK"
    publish("VERDICT 2 WA")
    expect receive("fan") == ""
  })
}

test "a subscriber carries on from where it was, after a crash" {
  with_server(() => {
    start_contest()
    publish("SUBMIT 1 bo A 20; VERDICT 1 WA")
    kill()
    start([])
    expect send("fan", "FOLLOW 4 all") == "OK 4\npublic 5 VERDICT 1 bo A 20 WA"
  })
}

test "a subscriber that stops reading holds nobody up, and misses nothing" {
  set_time_limit(120s)
  with_server(() => {
    start_contest()
    name = "n".repeat(40)
    publish("TEAM {name}")
    expect send("slow", "FOLLOW now all") == "OK 4"

    // These notices take more than the 64 KB that the simulated socket holds.
    lines = List.filled_by(1_000, id => "SUBMIT {id} {name} A 10\n")
    replies = write_bytes_until("judge", lines.join(""), 30s, reply => reply.bytes().size >= 3_000)
    expect replies.bytes() == "OK\n".repeat(1_000)

    expected = List.filled_by(1_000, id => "public {id + 5} SUBMISSION {id} {name} A 10")
    expect receive("slow") == expected.join("\n")
  })
}

// ## A team's own feed

test "a team hears a verdict on each of its connections" {
  with_server(() => {
    start_contest()
    for i in 0..4 {
      expect send("ann-{i}", "LOGIN team {token_of("ann")}") == "OK"
    }

    wait(5m)
    publish("FREEZE; SUBMIT 1 ann A 250; VERDICT 1 WA")
    for i in 0..4 { expect receive("ann-{i}") == "team 1 VERDICT 1 ann A 250 WA" }
  })
}

test "a team that was offline hears the verdicts that it missed" {
  with_server(() => {
    start_contest()
    publish("FREEZE; SUBMIT 1 ann A 250; VERDICT 1 WA; REJUDGE 1 TLE")
    login = "LOGIN team {token_of("ann")}"
    rejudgment = "team 2 REJUDGED 1 ann A 250 WA>TLE"
    expect send("laptop", login) == "OK\nteam 1 VERDICT 1 ann A 250 WA\n{rejudgment}"
    expect send("tablet", "{login} 3") == "ERR no_such_notice"
    expect send("phone", "{login} 1") == "OK\n{rejudgment}"
  })
}

test "a team's backlog of many batches arrives whole, from wherever it left off" {
  set_time_limit(120s)
  with_server(() => {
    start_contest()
    publish("FREEZE; SUBMIT 1 ann A 250; VERDICT 1 WA")
    lines = List.filled_by(600, i => "REJUDGE 1 {["TLE", "WA"][i % 2]} {i + 1}\n").join("")
    replies = write_bytes_until("judge", lines, 30s, reply => reply.bytes().size >= 1_800)
    expect replies.bytes() == "OK\n".repeat(600)

    notices = List.filled_by(
      600,
      i => "team {i + 2} REJUDGED 1 ann A 250 {if i % 2 == 0 { "WA>TLE" } else { "TLE>WA" }}",
    )
    for after in [1, 345, 601] {
      reply = send("ann after {after}", "LOGIN team {token_of("ann")} {after}")
      expect reply == "OK\n{notices[after - 1..].join("\n")}".trim_end()
    }
  })
}
