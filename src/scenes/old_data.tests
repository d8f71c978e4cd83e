// Scenes that begin with data that an earlier build saved.
import server/scenarios { kill, start }
import ../main { with_server_on }
import ./clients { host, log_in_as_judge, own_feed, publish, restart, send }

with scenarios

// ## The data

// The server saved these files before REJUDGE had a number, after these commands:
//
//     CONTEST 300 2; TEAM ann; TEAM bo
//     SUBMIT 1 ann A 20; VERDICT 1 WA; REJUDGE 1 AC; REJUDGE 1 TLE
//     SUBMIT 2 ann B 30; VERDICT 2 WA; REJUDGE 2 WA
//     SUBMIT 3 bo A 250; VERDICT 3 WA; REJUDGE 3 AC; REJUDGE 3 WA; REJUDGE 3 CE
const unnumbered_files = embed "../../test/unnumbered/"

// The server saved these files before it announced places. It was sent these commands, and then
// the first three reveals, or all four:
//
//     CONTEST 300 2; TEAM ann; TEAM bo; TEAM cy
//     SUBMIT 1 ann A 100; VERDICT 1 AC; SUBMIT 2 bo A 150; VERDICT 2 AC; FREEZE
//     SUBMIT 3 cy A 250; SUBMIT 4 cy A 260; SUBMIT 5 cy B 270; SUBMIT 6 bo B 280
//     VERDICT 3 WA; VERDICT 4 AC; VERDICT 5 WA; VERDICT 6 AC; END
const unplaced_ceremony_files = embed "../../test/unplaced/ceremony/"
const unplaced_final_files = embed "../../test/unplaced/final/"

// The server saved these files before it sent ranks. The first folder has the first two lines of
// these commands, and the second has them all:
//
//     CONTEST 300 2; TEAM ann; TEAM bo; TEAM cy; SUBMIT 1 ann A 100; VERDICT 1 AC
//     SUBMIT 2 bo A 120; VERDICT 2 WA; SUBMIT 3 bo A 130; VERDICT 3 AC
//     FREEZE; SUBMIT 4 cy A 250; VERDICT 4 AC; SUBMIT 5 cy B 260; VERDICT 5 AC; END; REVEAL 1 TO 0
const unranked_open_files = embed "../../test/unranked/open/"
const unranked_final_files = embed "../../test/unranked/final/"

// ## The scenes

test "rejudgments that were saved without a number count, hidden or not" {
  with_server_on(unnumbered_files, () => {
    log_in_as_judge("judge")
    expect send("fan", "STANDINGS").starts_with("OK 2 frozen ")
    expect send("judge", "REJUDGE 1 AC") == "ERR already_rejudged 2 TLE"
    expect send("judge", "REJUDGE 2 AC 2") == "ERR out_of_order"
    expect send("judge", "REJUDGE 3 AC 3") == "ERR already_rejudged 3 CE"
    publish("REJUDGE 1 AC 3; REJUDGE 2 AC; REJUDGE 3 AC 4")

    kill()
    start([])
    log_in_as_judge("judge-again")
    expect send("judge-again", "REJUDGE 1 WA 3") == "ERR already_rejudged 3 AC"
  })
}

test "a ceremony that was saved without places announces them at its next reveal" {
  with_server_on(unplaced_ceremony_files, () => {
    log_in_as_judge("judge")
    expect host("NEXT") == "OK 4 bo 2 B 1"
    told = host("REVEAL 4 CELL")
    expect told.starts_with("OK 4\n27 REVEAL 4 bo B\n")
    expect told.ends_with("\n32 PLACE cy 3 -\n33 PLACE ann 2 -\n34 PLACE bo 1 -\n35 PHASE final")
  })
}

test "final standings that were saved without places announce them at the next change" {
  with_server_on(unplaced_final_files, () => {
    log_in_as_judge("judge")
    for line in ["REVEAL 4", "REJUDGE 6 AC", "MEDALS 0 0 0"] { expect host(line) == "OK" }
    expect host("MEDALS 1 0 0") == "OK\n33 PLACE cy 3 -\n34 PLACE ann 2 -\n35 PLACE bo 1 gold"
  })
}

test "scores that were saved without a rank keep their numbers, and only new ones get a rank" {
  with_server_on(unranked_open_files, () => {
    expect own_feed("ann", after: 0) == "1 VERDICT 1 ann A 100 AC; 2 SCORE ann 1 100"
    log_in_as_judge("judge")
    publish("SUBMIT 4 ann B 140; VERDICT 4 AC")
    restart()
    expect own_feed("ann", after: 2) == "3 VERDICT 4 ann B 140 AC; 4 SCORE ann 2 240; 5 RANK ann 1"
  })
}

test "data that was saved without ranks in a later phase sends one at the next change of score" {
  (files, line, after, notices) = each(
    (unnumbered_files, "REJUDGE 1 AC 3", 6, "8 SCORE ann 1 20; 9 RANK ann 1"),
    (unplaced_ceremony_files, "REJUDGE 1 WA", 2, "4 SCORE ann 0 0; 5 RANK ann 3"),
    (unranked_final_files, "REJUDGE 1 WA", 2, "4 SCORE ann 0 0; 5 RANK ann 3"),
  )
  with_server_on(files, () => {
    expect own_feed("ann", after) == ""
    log_in_as_judge("judge")
    publish(line)
    expect own_feed("ann", after + 1) == notices
  })
}
