// Scenes about hosting the ceremony.
import server/scenarios
import ../main { with_server }
import ./clients { host, own_feed, publish, restart, send, standings_rows, token_of }
import ./openings {
  end_with_four_hidden, let_ann_score_first, put_ann_ahead_of_bo, reach_the_last_minute,
  start_with_teams,
}

with scenarios

fn places_heard_by(client: Str, topic: Str) -> List<Text> {
  send(client, "FOLLOW 0 {topic}")
    .lines()
    .filter(line => line.contains(" PLACE "))
    .map(line => "{line}")
}

// ## Before the first reveal

test "a judge can look ahead once everything is judged, and nobody else can" {
  with_server(() => {
    reach_the_last_minute()
    expect send("judge", "NEXT") == "ERR not_ended"
    publish("VERDICT 4 AC; END")
    expect send("judge", "NEXT") == "ERR still_judging 3 5 6"
    expect send("judge", "REVEAL 1 CELL") == "ERR still_judging"
    publish("VERDICT 3 WA; VERDICT 5 WA; VERDICT 6 AC")
    expect send("judge", "NEXT") == "OK 1 cy 3 A 4"

    expect send("ann", "LOGIN team {token_of("ann")} 3") == "OK"
    for client in ["ann", "fan"] {
      for line in ["NEXT", "MEDALS 1 1 1", "REVEAL 1 CELL", "REVEAL 1 TO 0"] {
        expect send(client, line) == "ERR judges_only"
      }
    }
  })
}

test "a submission that's published just after END is hidden, waited for, and can win the gold" {
  with_server(() => {
    put_ann_ahead_of_bo()
    publish("MEDALS 1 1 0; FREEZE; END")
    expect host("SUBMIT 3 bo B 299") == "OK\n16 SUBMISSION 3 bo B 299"
    expect host("SUBMIT 3 bo B 299") == "OK"
    for line in ["SUBMIT 4 bo B 300", "TEAM di"] { expect host(line) == "ERR after_the_end" }
    expect host("NEXT") == "ERR still_judging 3"
    expect host("REVEAL 1") == "ERR still_judging"
    expect host("VERDICT 3 AC") == "OK"
    expect own_feed("bo", after: 3) == "4 VERDICT 3 bo B 299 AC; 5 SCORE bo 2 449; 6 RANK bo 1"

    restart()
    expect host("NEXT") == "OK 1 bo 2 B 1"
    expect host("REVEAL 1")
      .ends_with("\n22 PLACE cy 3 -\n23 PLACE ann 2 silver\n24 PLACE bo 1 gold\n25 PHASE final")
  })
}

test "a submission that's published after END withdraws a first solve until it's revealed" {
  with_server(() => {
    let_ann_score_first(rivals: ["bo"])
    publish("END")
    expect host("SUBMIT 2 bo A 90") == "OK\n10 SUBMISSION 2 bo A 90\n11 FIRST A"
    expect host("VERDICT 2 AC") == "OK"
    expect host("NEXT") == "OK 1 bo 2 A 1"
    expect host("REVEAL 1 CELL") == """
      OK 1
      12 REVEAL 1 bo A
      13 VERDICT 2 bo A 90 AC
      14 SCORE bo 1 90
      15 RANKS bo:2>1 ann:1>2
      16 FIRST A bo 2
      17 PLACE ann 2 -
      18 PLACE bo 1 -
      19 PHASE final
      """
  })
}

test "with no FREEZE too, it's the first reveal that closes the contest to submissions" {
  with_server(() => {
    put_ann_ahead_of_bo()
    publish("MEDALS 1 1 0; SUBMIT 3 cy A 200; SUBMIT 4 cy B 210; END")
    publish("VERDICT 3 WA; VERDICT 4 WA; SUBMIT 5 bo B 299; VERDICT 5 WA; REVEAL 1")
    expect host("SUBMIT 6 ann B 298") == "ERR after_the_end"
    expect host("SUBMIT 5 bo B 299") == "OK"
    expect host("NEXT") == "OK 2 cy 3 B 2"
    expect standings_rows("fan").lines()[1] == "2 bo 1 150 A:150/0/0 B:-/0/1"
  })
}

// ## Places

test "places are announced as teams settle, and again after an appeal or new medals" {
  with_server(() => {
    end_with_four_hidden()
    expect host("MEDALS 1 1 0") == "OK"
    expect host("REVEAL 1 CELL") == """
      OK 2
      20 REVEAL 1 cy A
      21 VERDICT 3 cy A 250 WA
      22 REVEAL 2 cy A
      23 VERDICT 4 cy A 260 AC
      24 SCORE cy 1 280
      """
    expect host("NEXT") == "OK 3 cy 3 B 2"
    expect host("REVEAL 3") == "OK\n25 REVEAL 3 cy B\n26 VERDICT 5 cy B 270 WA\n27 PLACE cy 3 -"

    restart()
    expect host("REVEAL 4") == """
      OK
      28 REVEAL 4 bo B
      29 VERDICT 6 bo B 280 AC
      30 SCORE bo 2 430
      31 RANKS bo:2>1 ann:1>2
      32 FIRST B bo 6
      33 PLACE ann 2 silver
      34 PLACE bo 1 gold
      35 PHASE final
      """
    expect host("NEXT") == "ERR all_revealed"
    expect places_heard_by("ann's fan", "team:ann") == ["public 33 PLACE ann 2 silver"]
    expect places_heard_by("B's fan", "problem:B").is_empty()

    expect host("REJUDGE 6 WA") == """
      OK
      36 REJUDGED 6 bo B 280 AC>WA
      37 SCORE bo 1 150
      38 RANKS ann:2>1 bo:1>2
      39 FIRST B
      40 PLACE bo 2 silver
      41 PLACE ann 1 gold
      """
    expect host("MEDALS 1 1 1") == "ERR already_set 1 1 1 0"
    expect host("MEDALS 1 1 1 3") == "ERR out_of_order"
    expect host("MEDALS 1 1 1 2") == "OK\n42 PLACE cy 3 bronze"
    expect host("MEDALS 1 1 0") == "ERR already_set 2 1 1 1"
  })
}

test "no place is announced while a hidden rejudgment could change it" {
  with_server(() => {
    end_with_four_hidden()
    publish("REJUDGE 1 WA")
    expect send("judge", "REVEAL 1 TO 2") == "OK 3"
    publish("REVEAL 4")
    expect places_heard_by("fan", "ranks").is_empty()

    told = host("REVEAL 5")
    expect told.contains(" REJUDGED 1 ann A 100 AC>WA\n")
    expect told.ends_with("\n37 PLACE ann 3 -\n38 PLACE cy 2 -\n39 PLACE bo 1 -\n40 PHASE final")
  })
}

test "if nothing is hidden, one reveal announces every place, and a tie shares a medal" {
  with_server(() => {
    start_with_teams(["ann", "bo", "cy"])
    publish("SUBMIT 1 ann A 10; SUBMIT 2 bo A 10; SUBMIT 3 cy A 20")
    publish("VERDICT 1 AC; VERDICT 2 AC; VERDICT 3 AC; MEDALS 1 1 1; END")
    expect host("NEXT") == "OK 1"
    expect host("REVEAL 1 TO 0")
      == "OK 1\n18 PLACE cy 3 bronze\n19 PLACE bo 1 gold\n20 PLACE ann 1 gold\n21 PHASE final"
  })
}

test "no place is announced while a team that shares the rank has a result hidden" {
  with_server(() => {
    start_with_teams(["ann", "bo", "cy"])
    publish("FREEZE; SUBMIT 1 ann A 250; SUBMIT 2 bo A 251; VERDICT 1 WA; VERDICT 2 WA")
    publish("MEDALS 1 1 1; END")
    expect host("REVEAL 1") == "OK\n9 REVEAL 1 bo A\n10 VERDICT 2 bo A 251 WA"
    expect host("REVEAL 2") == """
      OK
      11 REVEAL 2 ann A
      12 VERDICT 1 ann A 250 WA
      13 PLACE cy 1 -
      14 PLACE bo 1 -
      15 PLACE ann 1 -
      16 PHASE final
      """
  })
}

test "a team that's added during the freeze is announced without a rank, and can win a medal" {
  with_server(() => {
    let_ann_score_first(rivals: ["bo"])
    publish("MEDALS 1 1 1; FREEZE")
    expect host("TEAM cy") == "OK\n10 TEAM cy"
    publish("SUBMIT 2 cy B 250; VERDICT 2 AC; END")
    expect host("REVEAL 1") == """
      OK
      13 REVEAL 1 cy B
      14 VERDICT 2 cy B 250 AC
      15 SCORE cy 1 250
      16 RANKS bo:2>3
      17 FIRST B cy 2
      18 PLACE bo 3 -
      19 PLACE cy 2 silver
      20 PLACE ann 1 gold
      21 PHASE final
      """
  })
}

// ## Runs

test "a run goes by each team's rank at the time, and does nothing when it's sent again" {
  with_server(() => {
    end_with_four_hidden()
    expect host("REVEAL 1 TO 2") == """
      OK 3
      20 REVEAL 1 cy A
      21 VERDICT 3 cy A 250 WA
      22 REVEAL 2 cy A
      23 VERDICT 4 cy A 260 AC
      24 SCORE cy 1 280
      25 REVEAL 3 cy B
      26 VERDICT 5 cy B 270 WA
      27 PLACE cy 3 -
      """
    expect host("NEXT") == "OK 4 bo 2 B 1"
    expect host("REJUDGE 5 AC") == "OK"
    expect host("REVEAL 1 TO 2") == "OK 3"
    expect host("REVEAL 5 TO 2") == "ERR out_of_order"
    expect host("REVEAL 4 TO 2") == """
      OK 5
      28 REVEAL 4 cy B
      29 REJUDGED 5 cy B 270 WA>AC
      30 SCORE cy 2 550
      31 RANKS cy:3>1 ann:1>2 bo:2>3
      32 FIRST B cy 5
      33 REVEAL 5 bo B
      34 VERDICT 6 bo B 280 AC
      35 SCORE bo 2 430
      36 RANKS bo:3>1 cy:1>2 ann:2>3
      37 PLACE ann 3 -
      38 PLACE cy 2 -
      39 PLACE bo 1 -
      40 PHASE final
      """
  })
}

test "a run that's meant to stop before the medals doesn't reveal the leader's result" {
  with_server(() => {
    put_ann_ahead_of_bo()
    publish("MEDALS 1 1 0; FREEZE; SUBMIT 3 ann B 250; VERDICT 3 AC; END")
    expect host("REVEAL 2 TO 2") == "ERR out_of_order"
    for line in ["REVEAL 1 TO 2", "REVEAL 1 TO 1"] { expect host(line) == "ERR rank_reached" }
    expect host("NEXT") == "OK 1 ann 1 B 1"
    told = host("REVEAL 1 TO 0")
    expect told.starts_with("OK 1\n") and told.ends_with("\n24 PHASE final")
    expect host("REVEAL 1 TO 2") == "OK 1"
  })
}

test "a run ends the ceremony if nothing is hidden, whatever its rank" {
  with_server(() => {
    put_ann_ahead_of_bo()
    publish("MEDALS 1 1 0; END")
    told = host("REVEAL 1 TO 2")
    expect told.starts_with("OK 1\n") and told.ends_with("\n18 PHASE final")
  })
}

test "a run is refused at its rank once everything is judged, and its repeat isn't" {
  with_server(() => {
    put_ann_ahead_of_bo()
    publish("MEDALS 1 1 0; FREEZE; SUBMIT 3 cy B 250; SUBMIT 4 bo B 260; VERDICT 3 WA; END")
    expect host("REVEAL 1 TO 3") == "ERR still_judging"
    publish("VERDICT 4 AC")
    expect host("REVEAL 1 TO 3") == "ERR rank_reached"
    first = host("REVEAL 1 TO 2")
    expect first.starts_with("OK 1\n") and first.ends_with("\n20 PLACE cy 3 -")
    expect host("REVEAL 1 TO 2") == "OK 1"
    expect host("REVEAL 2 TO 2") == "ERR rank_reached"
    last = host("REVEAL 2 TO 1")
    expect last.starts_with("OK 2\n")
    expect last.ends_with("\n26 PLACE ann 2 silver\n27 PLACE bo 1 gold\n28 PHASE final")
  })
}
