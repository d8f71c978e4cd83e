// Scenes in which the server crashes, the power fails or the disk does.
import random
import server/scenarios { close, kill, power_loss, set_disk_fault, start }
import ../access { Viewer }
import ../main { with_server }
import ../playing { contest_of, reply_from, reply_to_standings, whole_feed }
import ../random_commands { random_command }
import ../reader { Reader }
import ./clients { log_in_as_judge, own_feed, publish, receive, send, standings_rows, token_of }
import ./openings { end_with_four_hidden, end_with_two_hidden, start_contest }

with scenarios

// ## One command

test "a command that can't be saved isn't announced" {
  with_server(() => {
    start_contest()
    expect send("fan", "FOLLOW now all") == "OK 3"
    set_disk_fault(:full)
    expect send("judge", "SUBMIT 1 ann A 10") == "ERR not_saved"
    expect receive("fan") == ""

    set_disk_fault(:ok)
    publish("SUBMIT 1 ann A 11")
    expect receive("fan") == "public 4 SUBMISSION 1 ann A 11"
  })
}

test "a command that may have reached the disk isn't called unsaved" {
  with_server(() => {
    start_contest()
    expect send("fan", "FOLLOW now all") == "OK 3"
    set_disk_fault(:error)
    expect send("judge", "SUBMIT 1 ann A 10") == "ERR maybe_saved"
    expect receive("fan") == ""
  })
}

// This runs many times, with a crash, a power loss or a disk fault at each write in turn.
test "whatever fails, a hidden verdict stays hidden, and its team hears it once if it was saved" {
  with_server(() => {
    start_contest()
    publish("FREEZE; SUBMIT 1 ann A 250")
    expect send("ann", "LOGIN team {token_of("ann")}") == "OK"
    (reply, heard) = simulate(() => (send("judge", "VERDICT 1 WA"), receive("ann")))

    notice = "team 1 VERDICT 1 ann A 250 WA"
    replay = send("ann-again", "LOGIN team {token_of("ann")}")
    expect replay == "OK\n{notice}" or (replay == "OK" and reply != "OK" and heard == "")
    if reply == "ERR not_saved" { expect replay == "OK" }

    log_in_as_judge("judge-again")
    expect send("judge-again", "VERDICT 1 WA") == "OK"
    expect send("ann-later", "LOGIN team {token_of("ann")}") == "OK\n{notice}"
    expect send("fan", "FOLLOW 5 all") == "OK 5"
  })
}

test "whatever fails, a verdict is saved with its score and its rank, or none of them is" {
  with_server(() => {
    start_contest()
    publish("SUBMIT 1 ann A 20")
    reply = simulate(() => send("judge", "VERDICT 1 AC"))

    notices = "1 VERDICT 1 ann A 20 AC; 2 SCORE ann 1 20; 3 RANK ann 1"
    saved = own_feed("ann", after: 0)
    expect saved == notices or (saved == "" and reply != "OK")
    log_in_as_judge("judge-again")
    expect send("judge-again", "VERDICT 1 AC") == "OK"
    expect own_feed("ann", after: 0) == notices
  })
}

test "whatever fails, a rejudgment that's sent again is counted once" {
  with_server(() => {
    start_contest()
    publish("SUBMIT 1 ann A 20; VERDICT 1 WA")
    _ = simulate(() => send("judge", "REJUDGE 1 AC"))

    log_in_as_judge("judge-again")
    expect send("judge-again", "REJUDGE 1 AC") == "OK"
    expect send("judge-again", "REJUDGE 1 TLE") == "ERR already_rejudged 1 AC"
  })
}

test "whatever fails during a reveal, the ceremony can be finished" {
  with_server(() => {
    end_with_two_hidden()
    _ = simulate(() => send("judge", "REVEAL 1"))

    log_in_as_judge("host")
    expect send("host", "REVEAL 1") == "OK"
    expect standings_rows("fan") == "1 ann 0 0 A:-/0/1\n1 bo 0 0 A:-/1/0"
    expect send("host", "REVEAL 2") == "OK"
    expect standings_rows("fan") == "1 ann 1 250 A:250/0/0\n2 bo 0 0 A:-/1/0"
    expect standings_rows("fan") == standings_rows("host")
  })
}

test "whatever fails, a run is saved whole or not at all" {
  with_server(() => {
    end_with_four_hidden()
    reply = simulate(() => send("judge", "REVEAL 1 TO 2"))

    log_in_as_judge("host")
    next = send("host", "NEXT")
    expect next == "OK 4 bo 2 B 1" or (next == "OK 1 cy 3 A 4" and reply != "OK 3")
    if reply == "ERR not_saved" { expect next == "OK 1 cy 3 A 4" }
    expect send("host", "REVEAL 1 TO 2") == "OK 3"
    expect send("fan", "FOLLOW 26 all") == "OK 26\npublic 27 PLACE cy 3 -"
  })
}

// ## A whole contest

// A client that reconnects after each crash, and carries on from the last notice that it heard.
data Listener { name: Text, viewer: Viewer, heard: List<Text> = [] }

fn Listener.connect(edit self) {
  if @viewer is :judge { log_in_as_judge(@name) }
  verb = if @viewer is :team(_) {
    "LOGIN team {token_of(@name)} {@heard.size}"
  } else {
    "FOLLOW {@heard.size} all"
  }

  lines = send(@name, verb).lines()
  expect lines[0].starts_with("OK")
  for line in lines[1..] { @heard.push(line) }
}

fn Listener.listen(edit self) {
  for line in receive(@name).lines() { @heard.push(line) }
}

test "after any commands and crashes, everyone has heard what they would have without one" (
  seed: u64,
) {
  set_time_limit(120s)
  with_server(() => {
    start_contest()
    var rng = random.new(seed), uncrashed = contest_of(["ann", "bo"])
    var listeners = [
      Listener { name: "fan", viewer: :spectator },
      Listener { name: "ann", viewer: :team(0) },
      Listener { name: "screen", viewer: :judge },
    ]
    for edit each in listeners { each.connect() }

    for turn in 0..48 {
      line = random_command(edit rng, turn, uncrashed.reveal_count + 1)
      expect send("judge", line) == reply_from(edit uncrashed, line)
      if rng.below(4) == 0 { listeners[rng.below(3)].listen() }
      if rng.below(12) == 0 {
        if rng.below(2) == 0 { kill() } else { power_loss() }
        start([])
        for client in ["judge", "fan", "ann", "screen"] { close(client) }
        log_in_as_judge("judge")
        for edit each in listeners { each.connect() }
      }
    }

    for edit each in listeners {
      each.listen()
      expect each.heard.join("\n") == whole_feed(uncrashed, each.viewer)
      expect send(each.name, "STANDINGS")
        == reply_to_standings(Reader(each.viewer), uncrashed).trim_end()
    }
  })
}
