import random
import ./access { Viewer }
import ./playing { contest_of, news, play, reply_from, standings_of }
import ./random_commands { random_command }

test "verdicts and rejudgments move the standings" {
  var contest = contest_of(["ann", "bo", "cy"])
  play(edit contest, "SUBMIT 1 bo A 10; SUBMIT 2 bo A 15; SUBMIT 3 cy C 30; SUBMIT 4 cy B 31")
  play(edit contest, "VERDICT 2 AC; VERDICT 1 WA; VERDICT 3 AC")
  expect standings_of(contest) == "1 cy 1 30 B:-/0/1 C:30/0/0; 2 bo 1 35 A:15/1/0; 3 ann 0 0"

  play(edit contest, "REJUDGE 1 AC; REJUDGE 3 TLE")
  expect standings_of(contest) == "1 bo 1 10 A:10/0/0; 2 ann 0 0; 2 cy 0 0 B:-/0/1 C:-/1/0"
}

test "the last problem and every verdict's code reach the standings" {
  var contest = Contest()
  play(edit contest, "CONTEST 300 26; TEAM ann")
  for id, code in ["WA", "TLE", "MLE", "RTE", "CE", "AC"] {
    play(edit contest, "SUBMIT {id} ann Z 10; VERDICT {id} {code}")
  }

  expect standings_of(contest) == "1 ann 1 90 Z:10/4/0"
}

test "a command that's sent again changes nothing" {
  var contest = contest_of(["ann"])
  play(edit contest, "SUBMIT 1 ann A 10; VERDICT 1 WA")
  play(edit contest, "CONTEST 300 3; TEAM ann; SUBMIT 1 ann A 10; VERDICT 1 WA; REJUDGE 1 WA")
  expect standings_of(contest) == "1 ann 0 0 A:-/1/0"
}

test "after any commands, sending an accepted one again changes nothing" (seed: u64) {
  set_time_limit(120s)
  var rng = random.new(seed), contest = contest_of(["ann", "bo"]), accepted = List<Text>()
  for turn in 0..48 {
    line = random_command(edit rng, turn, contest.reveal_count + 1)
    if reply_from(edit contest, line).starts_with("OK") { accepted.push_unique(line) }

    // The judges' feed tells of every change, except to the medals.
    for earlier in accepted {
      before = (contest.judges.feed.size(), contest.medals, contest.medal_changes)
      _ = reply_from(edit contest, earlier)
      expect (contest.judges.feed.size(), contest.medals, contest.medal_changes) == before
    }
  }
}

test "a command that doesn't fit the contest is refused" {
  var contest = contest_of(["ann", "bo"])
  play(edit contest, "SUBMIT 1 ann A 10; VERDICT 1 WA; SUBMIT 2 ann A 11")
  (line, reason) = each(
    ("CONTEST 300 4", Refusal.already_started),
    ("SUBMIT 3 cy A 10", Refusal.no_such_team),
    ("SUBMIT 3 ann D 10", Refusal.no_such_problem),
    ("SUBMIT 3 ann A 300", Refusal.after_the_end),
    ("SUBMIT 1 bo A 10", Refusal.id_taken),
    ("SUBMIT 1 ann B 10", Refusal.id_taken),
    ("SUBMIT 1 ann A 11", Refusal.id_taken),
    ("VERDICT 3 AC", Refusal.no_such_submission),
    ("VERDICT 1 AC", Refusal.already_judged),
    ("REJUDGE 3 AC 2", Refusal.no_such_submission),
    ("REJUDGE 2 AC", Refusal.not_judged),
    ("REJUDGE 1 AC 9223372036854775807", Refusal.out_of_order),
  )
  expect play(edit contest, line) fails e and e == reason
}

test "there are no submissions, and no freeze, end or medals, before the contest is described" {
  var contest = Contest()
  expect play(
    edit contest,
    each("FREEZE", "END", "MEDALS 0 0 0", "MEDALS 1 1 1 2"),
  ) fails :not_started
  expect play(edit contest, "TEAM ann; SUBMIT 1 ann A 0") fails :not_started
}

test "there's room for 1,000 teams, and 1,000 submissions from each" {
  var contest = contest_of(List.filled_by(1_000, i => "t{i}"))
  expect play(edit contest, "TEAM extra") fails :too_many_teams

  for id in 0..1_000 { play(edit contest, "SUBMIT {id} t0 A 0") }
  play(edit contest, "SUBMIT 1000 t1 A 0")
  expect play(edit contest, "SUBMIT 1001 t0 A 0") fails :too_many_submissions
  expect play(edit contest, "SUBMIT 1001 t0 A 240") fails :too_many_submissions
}

// ## The freeze

test "a submission from the last hour is refused until FREEZE, and its verdict is then hidden" {
  var contest = contest_of(["ann"])
  expect news(edit contest, "all", "SUBMIT 1 ann A 239; VERDICT 1 WA")
    == "SUBMISSION 1 ann A 239; VERDICT 1 ann A 239 WA"
  expect play(edit contest, "SUBMIT 2 ann A {each(240, 299)}") fails :not_frozen
  expect news(edit contest, "all", "FREEZE; SUBMIT 2 ann A 240; VERDICT 2 AC; FREEZE")
    == "PHASE frozen; SUBMISSION 2 ann A 240"
  expect standings_of(contest, :judge) == "1 ann 1 260 A:240/1/0"
  expect standings_of(contest, each(Viewer.spectator, :team(0))) == "1 ann 0 0 A:-/1/1"
}

test "any other refusal comes before not_frozen" {
  var contest = contest_of(["ann", "bo"])
  play(edit contest, "SUBMIT 1 ann A 239")
  for (line, reply) in [
    ("SUBMIT 1 ann A 240", "ERR id_taken"),
    ("SUBMIT 2 cy A 240", "ERR no_such_team"),
    ("SUBMIT 2 bo D 240", "ERR no_such_problem"),
    ("SUBMIT 2 bo A 300", "ERR after_the_end"),
    ("SUBMIT 2 bo A 240", "ERR not_frozen"),
  ] {
    expect reply_from(edit contest, line) == reply
  }

  play(edit contest, "FREEZE; SUBMIT 2 bo A 240; VERDICT 2 AC")
  expect standings_of(contest, :spectator) == "1 ann 0 0 A:-/0/1; 1 bo 0 0 A:-/0/1"
}

test "a contest of an hour or less needs FREEZE before its first submission" {
  var contest = Contest()
  play(edit contest, "CONTEST {each(1, 60)} 1; TEAM ann")
  expect play(edit contest, "SUBMIT 1 ann A 0") fails :not_frozen
  expect news(edit contest, "all", "FREEZE; SUBMIT 1 ann A 0")
    == "PHASE frozen; SUBMISSION 1 ann A 0"
}

test "a contest can end without a freeze" {
  var contest = contest_of(["ann"])
  expect news(edit contest, "all", "SUBMIT 1 ann A 239; END; VERDICT 1 AC")
    == "SUBMISSION 1 ann A 239; PHASE ceremony"
  expect news(edit contest, "all", "SUBMIT 2 ann A 240; VERDICT 2 AC") == "SUBMISSION 2 ann A 240"
}

test "the freeze hides late verdicts and rejudgments of early submissions too" {
  var contest = contest_of(["ann", "bo"])
  play(edit contest, "SUBMIT 1 ann A 10; VERDICT 1 AC; SUBMIT 2 bo B 239; FREEZE")
  expect news(edit contest, "all", "REJUDGE 1 WA; VERDICT 2 AC") == ""
  expect standings_of(contest, :spectator) == "1 ann 1 10 A:10/0/0; 2 bo 0 0 B:-/0/1"
}

test "a try after a hidden solution shows as pending, like any other" {
  var contest = contest_of(["ann"])
  play(
    edit contest,
    "FREEZE; SUBMIT 1 ann A 250; VERDICT 1 {each("AC", "WA", "CE")}; SUBMIT 2 ann A 260",
  )
  expect standings_of(contest, :spectator) == "1 ann 0 0 A:-/0/2"
}

// ## Medals

test "changes of the medals are numbered as rejudgments are, and aren't announced" {
  var contest = contest_of(["ann"])
  play(edit contest, each("TEAM ann", "FREEZE", "END"))
  notices = (contest.public.feed.size(), contest.judges.feed.size())
  for (line, reply) in [
    ("MEDALS 0 0 0 2", "ERR out_of_order"),
    ("MEDALS 0 0 0", "OK"),
    ("MEDALS 1 2 3 2", "ERR out_of_order"),
    ("MEDALS 1 2 3", "OK"),
    ("MEDALS 1 2 3", "OK"),
    ("MEDALS 0 0 0", "ERR already_set 1 1 2 3"),
    ("MEDALS 1 2 3 2", "OK"),
    ("MEDALS 4 4 4 3", "ERR out_of_order"),
    ("MEDALS 4 4 4 2", "OK"),
    ("MEDALS 1 2 3 2", "ERR already_set 2 4 4 4"),
  ] {
    expect reply_from(edit contest, line) == reply
  }

  expect (contest.public.feed.size(), contest.judges.feed.size()) == notices
}

// ## The store's rules

// Makes a change to a frozen contest that no command would, and returns the rule that refuses it.
fn rule_broken_by(change: fn(edit Contest)) -> Text? {
  var before = contest_of(["ann"])
  play(edit before, "FREEZE; SUBMIT 1 ann A 250; VERDICT 1 WA")
  var after = copy before, tx = saved_state.fake_tx("", Moment.epoch())
  change(edit after)
  saved_state.run_rules(before, after, edit tx)
  "{try tx.broken_rule}"
}

test "the store refuses a change that loses the notices of any feed" {
  rule = "a notice is never changed or removed"
  expect rule_broken_by((edit contest) => contest.judges = Board()) == rule
  expect rule_broken_by((edit contest) => contest.public = Board()) == rule
  expect rule_broken_by((edit contest) => contest.team_feeds = TeamFeeds()) == rule
}

test "the store refuses a verdict on the frozen board, but not on the judges'" {
  expect rule_broken_by((edit contest) => contest.public.set_verdict(0, 1, :accepted))
    == "no verdict reaches the public board during the freeze"
  expect rule_broken_by((edit contest) => contest.judges.set_verdict(0, 1, :accepted)) is none
}
