// Scenes about how rejudgments are numbered.
import server/scenarios { power_loss, start }
import ../main { with_server }
import ./clients { log_in_as_judge, publish, receive, send, standings_rows }
import ./openings { start_contest }

with scenarios

test "a rejudgment that's sent again doesn't overrule a colleague's" {
  with_server(() => {
    start_contest()
    publish("SUBMIT 1 ann A 20; VERDICT 1 WA; REJUDGE 1 AC")
    log_in_as_judge("colleague")
    code = each("TLE", "WA")
    expect send("colleague", "REJUDGE 1 {code}") == "ERR already_rejudged 1 AC"
    expect send("colleague", "REJUDGE 1 {code} 2") == "OK"

    expect send("judge", "REJUDGE 1 AC") == "ERR already_rejudged 2 {code}"
    expect standings_rows("fan") == "1 ann 0 0 A:-/1/0\n1 bo 0 0"
  })
}

test "a submission's count survives a restart, and a repeat isn't announced" {
  with_server(() => {
    start_contest()
    publish("SUBMIT 1 ann A 20; VERDICT 1 WA; REJUDGE 1 AC 1; REJUDGE 1 WA 2")
    power_loss()
    start([])
    log_in_as_judge("judge-again")
    expect send("judge-again", "FOLLOW now all") == "OK 13"
    expect send("judge-again", "REJUDGE 1 AC 1") == "ERR already_rejudged 2 WA"
    expect send("judge-again", "REJUDGE 1 WA 2") == "OK"
    expect send("judge-again", "UNFOLLOW") == "OK"
    expect send("judge-again", "REJUDGE 1 AC 3") == "OK"
    expect standings_rows("fan") == "1 ann 1 20 A:20/0/0\n2 bo 0 0"
  })
}

test "a rejudgment can't skip a number, and one to the same verdict doesn't use one up" {
  with_server(() => {
    start_contest()
    publish("SUBMIT 1 ann A 20")
    expect send("judge", "REJUDGE 1 AC 2") == "ERR not_judged"
    publish("VERDICT 1 WA")
    expect send("judge", "REJUDGE 1 AC 0") == "ERR bad_arguments"
    expect send("judge", "REJUDGE 1 AC 2") == "ERR out_of_order"
    expect send("judge", "REJUDGE 1 WA 2") == "ERR out_of_order"
    publish("REJUDGE 1 WA; REJUDGE 1 AC")
    expect send("judge", "REJUDGE 1 WA") == "ERR already_rejudged 1 AC"
  })
}

test "hidden rejudgments count, and their reveal doesn't" {
  with_server(() => {
    start_contest()
    publish("SUBMIT 1 ann A 20; VERDICT 1 WA; FREEZE; REJUDGE 1 AC")
    expect send("judge", "REJUDGE 1 RTE") == "ERR already_rejudged 1 AC"
    publish("REJUDGE 1 RTE 2")
    expect send("fan", "FOLLOW 5 all") == "OK 5\npublic 6 PHASE frozen"

    publish("END; REVEAL 1")
    expect receive("fan") == """
      public 7 PHASE ceremony
      public 8 REVEAL 1 ann A
      public 9 REJUDGED 1 ann A 20 WA>RTE
      public 10 PLACE bo 1 -
      public 11 PLACE ann 1 -
      public 12 PHASE final
      """
    expect send("judge", "REJUDGE 1 AC 2") == "ERR already_rejudged 2 RTE"
  })
}
