import ./playing { contest_of, news, play, reply_from, standings_of }

test "a team that jumps ahead waits until it's the lowest again" {
  var contest = contest_of(["ann", "bo", "cy"])
  play(edit contest, "SUBMIT 1 ann A 10; VERDICT 1 AC; SUBMIT 2 cy A 200; VERDICT 2 AC")
  play(
    edit contest,
    "FREEZE; SUBMIT 3 bo C 240; SUBMIT 4 bo A 250; SUBMIT 5 bo B 260; SUBMIT 6 ann B 299",
  )
  play(edit contest, "VERDICT 3 WA; VERDICT 4 AC; VERDICT 5 AC; VERDICT 6 AC; END")

  expect news(edit contest, "all", "REVEAL 1")
    == "REVEAL 1 bo A; VERDICT 4 bo A 250 AC; SCORE bo 1 250"
  expect news(edit contest, "ranks", "REVEAL 2")
    == "REVEAL 2 bo B; RANKS bo:3>1 ann:1>2 cy:2>3; PLACE cy 3 -"
  expect news(edit contest, "ranks", "REVEAL 3") == "REVEAL 3 ann B; RANKS ann:2>1 bo:1>2"
  expect news(edit contest, "ranks", "REVEAL 4")
    == "REVEAL 4 bo C; PLACE bo 2 -; PLACE ann 1 -; PHASE final"
  expect standings_of(contest, :spectator) == standings_of(contest, :judge)
}

test "of teams that share a rank, the one that's listed last goes first" {
  var contest = contest_of(["ann", "bo"])
  play(
    edit contest,
    "FREEZE; SUBMIT 1 bo A 250; SUBMIT 2 ann A 251; VERDICT 1 WA; VERDICT 2 WA; END",
  )
  expect news(edit contest, "ranks", "REVEAL 1; REVEAL 2")
    == "REVEAL 1 bo A; REVEAL 2 ann A; PLACE bo 1 -; PLACE ann 1 -; PHASE final"
}

test "a revealed solution isn't called first, or passed over, while an earlier try is hidden" {
  var contest = contest_of(["ann", "bo"])
  (verdict, first) = each(("AC", "FIRST A ann 1"), ("WA", "FIRST A bo 2"))
  play(
    edit contest,
    "FREEZE; SUBMIT 1 ann A 250; SUBMIT 2 bo A 260; VERDICT 1 {verdict}; VERDICT 2 AC; END",
  )
  expect news(edit contest, "problem:A", "REVEAL 1") == "REVEAL 1 bo A; VERDICT 2 bo A 260 AC"
  expect news(edit contest, "problem:A", "REVEAL 2")
    == "REVEAL 2 ann A; VERDICT 1 ann A 250 {verdict}; {first}; PHASE final"
}

test "a hidden rejudgment doesn't hold back a first solve, which would give it away" {
  var contest = contest_of(["ann", "bo"])
  play(edit contest, "SUBMIT 1 ann A 10; VERDICT 1 WA; FREEZE; SUBMIT 2 bo A 250; VERDICT 2 AC")
  play(edit contest, "REJUDGE 1 AC; END")
  expect news(edit contest, "problem:A", "REVEAL 1")
    == "REVEAL 1 bo A; VERDICT 2 bo A 250 AC; FIRST A bo 2"
  expect news(edit contest, "problem:A", "REVEAL 2")
    == "REVEAL 2 ann A; REJUDGED 1 ann A 10 WA>AC; FIRST A ann 1; PHASE final"
}

test "only the latest verdict is revealed, and a rejudgment that was undone isn't revealed at all" {
  var contest = contest_of(["ann"])
  play(edit contest, "SUBMIT 1 ann A 10; VERDICT 1 WA; FREEZE; SUBMIT 2 ann B 250; VERDICT 2 AC")
  play(edit contest, "REJUDGE 1 AC; REJUDGE 1 WA 2; REJUDGE 2 TLE; END")
  expect news(edit contest, "all", "REVEAL 1")
    == "REVEAL 1 ann B; VERDICT 2 ann B 250 TLE; PLACE ann 1 -; PHASE final"
}

test "a rejudgment during the ceremony waits its turn, and one after it is public at once" {
  var contest = contest_of(["ann", "bo"])
  play(
    edit contest,
    "FREEZE; SUBMIT 1 ann A 250; SUBMIT 2 bo A 260; VERDICT 1 WA; VERDICT 2 WA; END",
  )
  expect news(edit contest, "team:bo", "REVEAL 1; REJUDGE 2 CE")
    == "REVEAL 1 bo A; VERDICT 2 bo A 260 WA"
  expect news(edit contest, "team:bo", "REVEAL 2") == "REVEAL 2 bo A; REJUDGED 2 bo A 260 WA>CE"
  play(edit contest, "REVEAL 3; FREEZE; END")
  expect news(edit contest, "team:bo", "REJUDGE 2 TLE 2") == "REJUDGED 2 bo A 260 CE>TLE"
}

test "a reveal that's sent again releases nothing more" {
  var contest = contest_of(["ann"])
  play(
    edit contest,
    "FREEZE; SUBMIT 1 ann A 250; SUBMIT 2 ann A 260; VERDICT 1 WA; VERDICT 2 WA; END",
  )
  expect news(edit contest, "ranks", "REVEAL 1; REVEAL 1") == "REVEAL 1 ann A"
  expect play(edit contest, "REVEAL 3") fails :out_of_order
  expect news(edit contest, "ranks", "REVEAL 2; REVEAL 2")
    == "REVEAL 2 ann A; PLACE ann 1 -; PHASE final"
  expect play(edit contest, "REVEAL 3") fails :all_revealed
}

test "nothing is revealed until the contest has ended and everything is judged" {
  var contest = contest_of(["ann"])
  play(edit contest, "FREEZE; SUBMIT 1 ann A 250; SUBMIT 2 ann A 260; VERDICT 1 WA")
  expect play(edit contest, "REVEAL 1") fails :not_ended
  play(edit contest, "END; TEAM ann; SUBMIT 2 ann A 260")
  expect play(edit contest, "REVEAL 1") fails :still_judging([])
  expect play(edit contest, "TEAM bo") fails :after_the_end
}

test "if nothing is hidden, one reveal ends the ceremony" {
  var contest = contest_of([])
  expect news(edit contest, "all", "END; REVEAL 1; REVEAL 1") == "PHASE ceremony; PHASE final"
}

test "a reveal closes the contest to submissions even if it releases nothing, unless it's refused" {
  var contest = contest_of(["ann"])
  play(edit contest, "END")
  expect reply_from(edit contest, "REVEAL 2") == "ERR out_of_order"
  play(edit contest, "SUBMIT 1 ann A 270; VERDICT 1 CE; REVEAL 1")
  expect play(edit contest, "SUBMIT 2 ann A 270") fails :after_the_end

  contest = contest_of(["ann"])
  expect play(edit contest, "END; REVEAL 1; SUBMIT 1 ann A 270") fails :after_the_end
}

// ## Looking ahead

test "NEXT names the ten lowest ids that have no verdict, in rising order" {
  var contest = contest_of(["ann", "bo"])
  for id in reverse 1..14 {
    play(edit contest, "SUBMIT {id} {["ann", "bo"][id % 2]} A {20 - id}")
  }

  play(edit contest, "END; VERDICT 3 WA")
  expect reply_from(edit contest, "NEXT") == "ERR still_judging 1 2 4 5 6 7 8 9 10 11"
}

test "NEXT gives just the reveal's number if nothing is hidden" {
  var contest = contest_of(["ann"])
  play(edit contest, "SUBMIT 1 ann B 10; VERDICT 1 WA; END; REJUDGE 1 AC")
  expect reply_from(edit contest, "NEXT") == "OK 1 ann 1 B 1"
  play(edit contest, "REJUDGE 1 WA 2")
  expect reply_from(edit contest, "NEXT") == "OK 1"
  play(edit contest, "REVEAL 1")
  expect reply_from(edit contest, "NEXT") == "ERR all_revealed"
}

// ## Runs

test "a run has the refusals of a single reveal" {
  var contest = contest_of(["ann"])
  (extent, reply) = each(("CELL", "OK 1"), ("TO 0", "OK 1"), ("TO 1", "ERR rank_reached"))
  play(edit contest, "FREEZE; SUBMIT 1 ann A 250")
  expect reply_from(edit contest, "REVEAL 1 {extent}") == "ERR not_ended"
  play(edit contest, "END")
  expect reply_from(edit contest, "REVEAL 2 {extent}") == "ERR out_of_order"
  expect reply_from(edit contest, "REVEAL 1 {extent}") == "ERR still_judging"
  play(edit contest, "VERDICT 1 WA")
  expect reply_from(edit contest, "REVEAL 1 {extent}") == reply
  if reply != "OK 1" { play(edit contest, "REVEAL 1") }
  expect reply_from(edit contest, "REVEAL 2 {extent}") == "ERR all_revealed"
}

test "a single reveal or a cell is made at any rank, and a cell ends when its team jumps ahead" {
  var contest = contest_of(["ann", "bo"])
  play(edit contest, "FREEZE; SUBMIT 1 ann A 250; VERDICT 1 WA")
  for id in 2..=4 {
    play(edit contest, "SUBMIT {id} bo A 250; VERDICT {id} {if id == 3 { "AC" } else { "WA" }}")
  }

  play(edit contest, "END")
  expect reply_from(edit contest, "REVEAL 1 TO {each(1, 1000)}") == "ERR rank_reached"
  expect reply_from(edit contest, "REVEAL 1") == "OK"
  expect reply_from(edit contest, "REVEAL 2 CELL") == "OK 2"
  expect reply_from(edit contest, "NEXT") == "OK 3 ann 2 A 2"
}

test "a run stops after 1,000 reveals, and sending it again doesn't carry it on" {
  var contest = contest_of(["ann", "bo", "cy"])
  play(edit contest, "FREEZE")
  for id in 0..1_002 {
    play(edit contest, "SUBMIT {id} {["ann", "bo", "cy"][id % 3]} A 250; VERDICT {id} CE")
  }

  play(edit contest, "END")
  for _ in 0..2 {
    expect reply_from(edit contest, "REVEAL 1 TO 0") == "OK 1000"
  }

  expect reply_from(edit contest, "REVEAL 1001 TO 0") == "OK 1002"
  expect reply_from(edit contest, "REVEAL 1 TO 0") == "OK 1002"
}
