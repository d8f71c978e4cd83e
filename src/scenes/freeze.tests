// Scenes about what the freeze hides, and from whom.
import server/scenarios { wait, write_bytes }
import ../main { with_server }
import ./clients { log_in_as_judge, publish, receive, send, standings_rows, token_of }
import ./openings { start_contest }

with scenarios

// Returns every byte that ann and two spectators are sent, while the judges publish a secret about
// bo. Between them, they send each kind of request that isn't a judge's.
fn seen_by_outsiders(secret: Str) -> List<Text> {
  var seen = List<Text>()
  with_server(() => {
    start_contest()
    publish("SUBMIT 1 bo B 10; VERDICT 1 AC; FREEZE; SUBMIT 2 bo A 250; SUBMIT 3 ann A 251")
    login = "LOGIN team {token_of("ann")}"
    seen.push(send("ann", login))
    for client in ["ann", "fan"] { seen.push(send(client, "FOLLOW 0 all")) }

    // A hidden verdict mustn't put off the moment when an idle client is dropped.
    seen.push(send("idler", "STANDINGS"))
    wait(40s)
    publish(secret)
    wait(25s)
    expect write_bytes("idler", "", 1s).is_closed()

    publish("VERDICT 3 AC; SUBMIT 4 bo A 252; END")
    for client in ["ann", "fan"] {
      seen.push(receive(client))
      for line in [
        "STANDINGS",
        "FOLLOW now ranks",
        "FOLLOW 0 team:bo problem:A",
        "FOLLOW 15 all",
        "VERDICT 2 WA",
        "REJUDGE 2 WA",
        "REVEAL 1",
        "NEXT",
        "UNFOLLOW",
      ] {
        seen.push(send(client, line))
      }
    }

    for after in 0..7 { seen.push(send("ann after {after}", "{login} {after}")) }
  })

  seen
}

test "a mistyped minute is refused, and leaves the contest open and its id free" {
  with_server(() => {
    start_contest()
    expect send("judge", "SUBMIT 2 bo A 255") == "ERR not_frozen"
    expect send("judge", "STANDINGS") == "OK 2 open 3\n1 ann 0 0\n1 bo 0 0"
    publish("SUBMIT 2 bo A 25; VERDICT 2 AC")
    expect standings_rows("fan") == "1 bo 1 25 A:25/0/0\n2 ann 0 0"
  })
}

test "during the freeze, a judge hears of a first solve and a spectator doesn't" {
  with_server(() => {
    start_contest()
    publish("FREEZE; SUBMIT 1 bo A 250")
    log_in_as_judge("screen")
    for client in ["screen", "fan"] { expect send(client, "FOLLOW now all") == "OK 5" }
    publish("VERDICT 1 AC")
    expect receive("fan") == ""
    expect receive("screen") == """
      judges 6 VERDICT 1 bo A 250 AC
      judges 7 SCORE bo 1 250
      judges 8 RANKS ann:1>2
      judges 9 FIRST A bo 1
      """
    expect send("fan", "STANDINGS") == "OK 2 frozen 5\n1 ann 0 0\n1 bo 0 0 A:-/0/1"
  })
}

test "a team hears its own hidden verdicts, and no other team's" {
  with_server(() => {
    start_contest()
    expect send("ann", "LOGIN team {token_of("ann")}") == "OK"
    expect send("bo", "LOGIN team {token_of("bo")}") == "OK"
    expect send("ann", "UNFOLLOW") == "OK"
    wait(4h)
    publish("FREEZE; SUBMIT 1 ann A 250; SUBMIT 2 bo A 251")
    expect send("bo", "FOLLOW now all team:ann") == "OK 6"

    publish("VERDICT 1 AC; VERDICT 2 WA")
    expect receive("ann")
      == "team 1 VERDICT 1 ann A 250 AC\nteam 2 SCORE ann 1 250\nteam 3 RANK ann 1"
    expect receive("bo") == "team 1 VERDICT 2 bo A 251 WA"
  })
}

test "no reply or notice, not even the reply to LOGIN, tells of another team's hidden verdicts" {
  set_time_limit(120s)
  secret = each("VERDICT 2 AC", "VERDICT 2 WA; REJUDGE 2 AC; REJUDGE 1 TLE; REJUDGE 2 CE 2")
  seen = seen_by_outsiders(secret)
  expect seen == seen_by_outsiders("FREEZE")
  expect seen.last_items(4)
    == ["OK", "ERR no_such_notice", "ERR no_such_notice", "ERR no_such_notice"]
}
