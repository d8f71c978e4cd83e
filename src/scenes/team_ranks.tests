// Scenes about the rank that a team is told in its own feed.
import server/scenarios
import ../main { with_server }
import ./clients { own_feed, publish, restart, send }
import ./openings { put_ann_ahead_of_bo }

with scenarios

test "a team hears its rank after its score, and nobody else does" {
  with_server(() => {
    put_ann_ahead_of_bo()
    publish("SUBMIT 3 bo B 160; VERDICT 3 WA")
    expect own_feed("ann", after: 0) == "1 VERDICT 1 ann A 100 AC; 2 SCORE ann 1 100; 3 RANK ann 1"
    expect own_feed("bo", after: 0)
      == "1 VERDICT 2 bo A 150 AC; 2 SCORE bo 1 150; 3 RANK bo 2; 4 VERDICT 3 bo B 160 WA"
    expect own_feed("cy", after: 0) == ""

    for client in ["fan", "judge"] {
      notices = send(client, "FOLLOW 0 all").lines()[1..]
      expect notices.size == 15 and not notices.any(notice => notice.contains(" RANK "))
    }
  })
}

test "equal teams share a rank, and a team that's overtaken keeps the one that it was given" {
  with_server(() => {
    put_ann_ahead_of_bo()
    publish("SUBMIT 4 cy B 150; VERDICT 4 AC")
    expect own_feed("cy", after: 1) == "2 SCORE cy 1 150; 3 RANK cy 2"
    publish("SUBMIT 5 bo B 160; VERDICT 5 AC")
    expect own_feed("bo", after: 4) == "5 SCORE bo 2 310; 6 RANK bo 1"
    expect own_feed("ann", after: 3) == "" and own_feed("cy", after: 3) == ""

    restart()
    expect own_feed("ann", after: 2) == "3 RANK ann 1"
  })
}

test "a rejudgment that changes the score sends a rank, even if that's the same as before" {
  with_server(() => {
    put_ann_ahead_of_bo()
    publish("SUBMIT 3 bo A 120; VERDICT 3 WA")
    expect own_feed("bo", after: 4) == "5 SCORE bo 1 170; 6 RANK bo 2"
    publish("REJUDGE 3 CE")
    expect own_feed("bo", after: 6) == "7 REJUDGED 3 bo A 120 WA>CE; 8 SCORE bo 1 150; 9 RANK bo 2"
    publish("REJUDGE 3 CE")
    expect own_feed("bo", after: 9) == ""
    publish("REJUDGE 1 WA")
    expect own_feed("ann", after: 3)
      == "4 REJUDGED 1 ann A 100 AC>WA; 5 SCORE ann 0 0; 6 RANK ann 2"
  })
}

test "a hidden score is ranked at once, its reveal adds nothing, and an appeal ranks it again" {
  with_server(() => {
    put_ann_ahead_of_bo()
    publish("FREEZE; SUBMIT 4 cy A 250; VERDICT 4 AC")
    expect own_feed("cy", after: 1) == "2 SCORE cy 1 250; 3 RANK cy 3"
    publish("SUBMIT 5 cy B 260; VERDICT 5 AC")
    expect own_feed("cy", after: 4) == "5 SCORE cy 2 510; 6 RANK cy 1"

    publish("END")
    expect send("judge", "REVEAL 1 TO 0") == "OK 2"
    for (team, latest) in [("ann", 3), ("bo", 3), ("cy", 6)] {
      expect own_feed(team, after: latest) == ""
    }

    publish("REJUDGE 5 WA")
    expect own_feed("cy", after: 6) == "7 REJUDGED 5 cy B 260 AC>WA; 8 SCORE cy 1 250; 9 RANK cy 3"
  })
}

test "a rank leaves out a rival's hidden rise or fall until it's revealed" {
  with_server(() => {
    put_ann_ahead_of_bo()

    // bo truly leads, with two problems in 400 minutes.
    publish("FREEZE; SUBMIT 4 bo B 250; VERDICT 4 AC; SUBMIT 5 cy A 260; SUBMIT 6 cy B 270")
    publish("VERDICT 5 AC; VERDICT 6 AC")
    expect own_feed("cy", after: 4) == "5 SCORE cy 2 530; 6 RANK cy 1"

    // ann has truly solved nothing.
    publish("END; REJUDGE 1 WA; REJUDGE 6 WA")
    expect own_feed("cy", after: 7) == "8 SCORE cy 1 260; 9 RANK cy 3"

    // Now bo's solution is public, and ann's rejudgment still isn't.
    publish("REVEAL 1; REVEAL 2; REVEAL 3; REJUDGE 6 AC 2")
    expect own_feed("cy", after: 10) == "11 SCORE cy 2 530; 12 RANK cy 2"
  })
}

test "a team whose fall is hidden isn't ranked below its own public score" {
  with_server(() => {
    put_ann_ahead_of_bo()
    publish("FREEZE; REJUDGE 1 WA")
    expect own_feed("ann", after: 4) == "5 SCORE ann 0 0; 6 RANK ann 2"
  })
}
