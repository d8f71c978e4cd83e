import ./playing { contest_of, follower, hear, news, play, reply_to_standings }

fn small_contest() -> Contest {
  var contest = contest_of(["ann", "bo"])
  play(edit contest, "SUBMIT 1 ann A 10; SUBMIT 2 bo B 11; VERDICT 1 WA; REJUDGE 1 CE")
  contest
}

fn replay(line: Str) -> Text {
  contest = small_contest()
  var reader = follower(:spectator, contest, line)
  hear(edit reader, contest)
}

test "a follower of everything hears each notice, in order" {
  expect replay("FOLLOW 0 all") == """
    public 1 CONTEST 300 3
    public 2 TEAM ann
    public 3 TEAM bo
    public 4 SUBMISSION 1 ann A 10
    public 5 SUBMISSION 2 bo B 11
    public 6 VERDICT 1 ann A 10 WA
    public 7 REJUDGED 1 ann A 10 WA>CE
    """
}

test "a follower of teams or problems hears only about those, and each notice once" {
  expect replay("FOLLOW 1 team:bo") == "public 3 TEAM bo\npublic 5 SUBMISSION 2 bo B 11"
  expect replay("FOLLOW 0 problem:B") == "public 1 CONTEST 300 3\npublic 5 SUBMISSION 2 bo B 11"
  expect replay("FOLLOW 6 problem:A team:ann") == "public 7 REJUDGED 1 ann A 10 WA>CE"
  expect replay("FOLLOW now all") == ""
}

test "a subscription has to name a notice and teams that exist" {
  expect replay("FOLLOW 8 all") fails :no_such_notice
  expect replay("FOLLOW 0 team:cy") fails :no_such_team
}

test "a backlog of many batches arrives whole" {
  var contest = contest_of(["n".repeat(40)])
  var reader = follower(:spectator, contest, "FOLLOW now all")
  for id in 0..600 { play(edit contest, "SUBMIT {id} {"n".repeat(40)} A 5") }
  expected = List.filled_by(600, id => "public {id + 3} SUBMISSION {id} {"n".repeat(40)} A 5")
  expect hear(edit reader, contest) == expected.join("\n")
}

test "rank notices name every team that moved, or just those that are followed" {
  var contest = contest_of(["ann", "bo", "cy"])
  play(edit contest, "SUBMIT 1 cy A 10; SUBMIT 2 bo A 20; SUBMIT 3 bo B 30; SUBMIT 4 bo C 40")
  expect news(edit contest, "ranks", "VERDICT 1 AC") == "RANKS ann:1>2 bo:1>2"
  expect news(edit contest, "team:ann", "VERDICT 2 AC") == "RANKS ann:2>3"
  expect news(edit contest, "ranks", "VERDICT 3 AC") == "RANKS bo:2>1 cy:1>2"
  expect news(edit contest, "ranks", "VERDICT 4 AC") == ""
}

test "a first solve is announced once no earlier submission could beat it" {
  var contest = contest_of(["ann", "bo"])
  play(edit contest, "SUBMIT 1 ann A 10; SUBMIT 2 bo A 10")
  expect news(edit contest, "problem:A", "VERDICT 2 AC") == "VERDICT 2 bo A 10 AC"
  expect news(edit contest, "team:bo", "VERDICT 1 WA") == "FIRST A bo 2"
}

test "a rejudgment can take a first solve away" {
  var contest = contest_of(["ann", "bo"])
  play(edit contest, "SUBMIT 1 ann A 10; SUBMIT 2 bo A 20; VERDICT 1 WA; VERDICT 2 AC")
  expect news(edit contest, "team:bo", "REJUDGE 1 AC") == "RANKS bo:1>2; FIRST A ann 1"
  expect news(edit contest, "problem:A", "REJUDGE 2 WA; REJUDGE 1 WA 2")
    == "REJUDGED 2 bo A 20 AC>WA; REJUDGED 1 ann A 10 AC>WA; FIRST A"
}

test "the standings have every team once, wherever their batches end" {
  teams = List.filled_by(each(0, 1, 31, 32, 33, 64, 65), i => "t{i}")
  expect reply_to_standings(Reader(:judge), contest_of(teams))
    == "OK {teams.size} open {teams.size + 1}\n" + teams.map(name => "1 {name} 0 0\n").join("")
}
