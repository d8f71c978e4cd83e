// Scenes in which several clients act at once.
import tasks
import server/scenarios { power_loss, start }
import ../main { with_server }
import ./clients { log_in_as_judge, own_feed, publish, receive, send, token_of }
import ./openings { end_with_four_hidden, end_with_two_hidden, start_contest }

with scenarios

// Sends each line from a different judge, all at once, and returns the replies.
fn race(lines: [Text]) -> List<Text> {
  for i in 0..lines.size { log_in_as_judge("judge-{i}") }
  simulate(only: [], () => tasks.map_index(lines.size, i => send("judge-{i}", lines[i])))
}

test "when two judges disagree at once, one verdict stands, and the team hears that one" {
  with_server(() => {
    start_contest()
    publish("SUBMIT 1 ann A 10")
    expect send("ann", "LOGIN team {token_of("ann")}") == "OK"
    replies = race(["VERDICT 1 WA", "VERDICT 1 TLE"])
    expect replies.sorted() == ["ERR already_judged", "OK"]
    expect receive("ann")
      == "team 1 VERDICT 1 ann A 10 {if replies[0] == "OK" { "WA" } else { "TLE" }}"
  })
}

test "when two judges rejudge at once, one wins, and the other is told what it decided" {
  with_server(() => {
    start_contest()
    publish("SUBMIT 1 ann A 10; VERDICT 1 WA")
    expect send("ann", "LOGIN team {token_of("ann")} 1") == "OK"
    replies = race(["REJUDGE 1 TLE", "REJUDGE 1 CE"])
    code = if replies[0] == "OK" { "TLE" } else { "CE" }
    expect replies.sorted() == ["ERR already_rejudged 1 {code}", "OK"]
    expect receive("ann") == "team 2 REJUDGED 1 ann A 10 WA>{code}"
  })
}

test "when two judges set the medals at once, one wins, and the other is told what it decided" {
  with_server(() => {
    start_contest()
    replies = race(["MEDALS 1 2 3", "MEDALS 4 4 4"])
    medals = if replies[0] == "OK" { "1 2 3" } else { "4 4 4" }
    expect replies.sorted() == ["ERR already_set 1 {medals}", "OK"]

    power_loss()
    start([])
    log_in_as_judge("judge-again")
    expect send("judge-again", "MEDALS 0 0 0") == "ERR already_set 1 {medals}"
  })
}

test "a team that logs in as two verdicts are published hears each one once" {
  with_server(() => {
    start_contest()
    publish("FREEZE; SUBMIT 1 ann A 250; SUBMIT 2 ann B 251")
    for judge in ["first", "second"] { log_in_as_judge(judge) }
    requests: List<(Text, Text)> = [
      ("first", "VERDICT 1 WA"),
      ("ann", "LOGIN team {token_of("ann")}"),
      ("second", "VERDICT 2 CE"),
    ]
    replies = simulate(only: [], () => tasks.map(requests, ((client, line)) => send(client, line)))
    expect replies[0] == "OK" and replies[2] == "OK"
    expect "{replies[1]}\n{receive("ann")}".trim_end() is "OK\nteam 1 VERDICT 1 ann A 250 WA\nteam 2 VERDICT 2 ann B 251 CE"
      | "OK\nteam 1 VERDICT 2 ann B 251 CE\nteam 2 VERDICT 1 ann A 250 WA"
  })
}

test "when two teams' solutions race, each is ranked by the scores at its own moment" {
  with_server(() => {
    start_contest()
    publish("SUBMIT 1 ann A 10; SUBMIT 2 bo A 20")
    expect race(["VERDICT 1 AC", "VERDICT 2 AC"]) == ["OK", "OK"]
    is_ann_first = send("fan", "FOLLOW 5 all").starts_with("OK 5\npublic 6 VERDICT 1 ")
    expect own_feed("ann", after: 1) == "2 SCORE ann 1 10; 3 RANK ann 1"
    expect own_feed("bo", after: 1)
      == "2 SCORE bo 1 20; 3 RANK bo {if is_ann_first { 2 } else { 1 }}"
  })
}

test "standings of several batches are of one moment, and no notice comes between their rows" {
  set_time_limit(120s)
  with_server(() => {
    start_contest()
    others = List.filled_by(63, i => "t{i}")
    publish(others.map(name => "TEAM {name}").join(";") + "; TEAM cy; SUBMIT 1 cy A 10")
    expect send("cy", "LOGIN team {token_of("cy")}") == "OK"
    requests: List<(Text, Text)> = [("cy", "STANDINGS"), ("judge", "VERDICT 1 AC")]
    replies = simulate(only: [], () => tasks.map(requests, ((client, line)) => send(client, line)))

    rivals: List<Text> = ["ann", "bo"] + others
    before = "OK 66 open 68\n{rivals.map(name => "1 {name} 0 0\n").join("")}1 cy 0 0 A:-/0/1"
    after = "OK 66 open 72\n1 cy 1 10 A:10/0/0{rivals.map(name => "\n2 {name} 0 0").join("")}"
    notices = "team 1 VERDICT 1 cy A 10 AC\nteam 2 SCORE cy 1 10\nteam 3 RANK cy 1"
    heard = "{replies[0]}\n{receive("cy")}".trim_end()
    expect ["{before}\n{notices}", "{notices}\n{after}", "{after}\n{notices}"].has(heard)
  })
}

test "a verdict that races the freeze comes before it, or is hidden" {
  with_server(() => {
    start_contest()
    publish("SUBMIT 1 ann A 239")
    expect send("fan", "FOLLOW now all") == "OK 4"
    expect race(["VERDICT 1 WA", "FREEZE"]) == ["OK", "OK"]
    expect receive("fan") is "public 5 PHASE frozen"
      | "public 5 VERDICT 1 ann A 239 WA\npublic 6 PHASE frozen"
  })
}

test "a last-hour submission that races the freeze comes after it, or is refused" {
  with_server(() => {
    start_contest()
    expect send("fan", "FOLLOW now all") == "OK 3"
    replies = race(["SUBMIT 1 ann A 240", "FREEZE"])
    expect replies[1] == "OK"
    expect (replies[0], receive("fan")) is ("ERR not_frozen", "public 4 PHASE frozen")
      | ("OK", "public 4 PHASE frozen\npublic 5 SUBMISSION 1 ann A 240")
  })
}

test "a submission that races END is accepted" {
  with_server(() => {
    start_contest()
    publish("FREEZE")
    expect race(["SUBMIT 1 ann A 299", "END"]) == ["OK", "OK"]
    expect send("judge", "NEXT") == "ERR still_judging 1"
  })
}

test "a submission that races the first reveal holds it back, or is refused" {
  with_server(() => {
    end_with_two_hidden()
    replies = race(["SUBMIT 3 bo B 299", "REVEAL 1"])
    expect (replies[0], replies[1], send("judge", "NEXT")) is (
      "OK",
      "ERR still_judging",
      "ERR still_judging 3",
    ) | ("ERR after_the_end", "OK", "OK 2 ann 1 A 1")
  })
}

test "when three judges ask for the same reveal, one result is released" {
  with_server(() => {
    end_with_two_hidden()
    expect send("fan", "FOLLOW now all") == "OK 7"
    expect race(["REVEAL 1", "REVEAL 1", "REVEAL 1"]) == ["OK", "OK", "OK"]
    expect receive("fan") == "public 8 REVEAL 1 bo A\npublic 9 VERDICT 2 bo A 260 WA"
  })
}

test "when two hosts begin different runs at once, one is made, and both are told where it ended" {
  with_server(() => {
    end_with_four_hidden()
    replies = race(["REVEAL 1 CELL", "REVEAL 1 TO 2"])
    expect replies[0] == replies[1]
    expect (replies[0], send("judge", "NEXT")) is ("OK 2", "OK 3 cy 3 B 2")
      | ("OK 3", "OK 4 bo 2 B 1")
  })
}
