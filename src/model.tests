// Plays random contests, and compares them with a slow model that's written from the rules and
// shares no code with the server.
import random
import ./access { Viewer }
import ./contest { Contest }
import ./playing {
  contest_of, follower, hear, play, reply_from, reply_to_standings, standings_of, whole_feed,
}
import ./reader { Reader }
import ./terms { Refusal }

const teams: List<Text> = ["ann", "bo", "cy", "di"]
const problems: List<Text> = ["A", "B", "C"]
const codes: List<Text> = ["AC", "AC", "AC", "WA", "TLE", "CE"]

// An empty verdict means that the submission is pending.
data Submission {
  id: Int,
  team: Text,
  problem: Text,
  minute: Int,
  verdict: Text = "",
  shown: Text = "",
  rejudgments: Int = 0,
}

// ## The model

fn in_time_order(submissions: [Submission]) -> List<Submission> {
  submissions.sorted_by(each => (each.minute, each.id))
}

fn as_shown(submissions: [Submission]) -> List<Submission> {
  submissions.map(each => Submission { ..each, verdict: each.shown })
}

data Row { team: Text, solved: Int = 0, penalty: Int = 0, cells: Text = "", rank: Int = 0 }

fn row_of(submissions: [Submission], team: Text) -> Row {
  var row = Row { team }
  for problem in problems {
    var wrong = 0, pending = 0, solved_at = "-"
    for submission in in_time_order(submissions)
        .filter(each => each.team == team and each.problem == problem) {
      match submission.verdict {
        "" => pending += 1
        "CE" => {}
        "AC" => {
          row.solved += 1
          row.penalty += submission.minute + 20 * wrong
          solved_at = "{submission.minute}"
          break
        }
        else => wrong += 1
      }
    }

    cell = "{solved_at}/{wrong}/{pending}"
    if cell != "-/0/0" { row.cells.add(" {problem}:{cell}") }
  }

  row
}

fn table_of(submissions: [Submission]) -> List<Row> {
  var rows =
    teams.map(team => row_of(submissions, team)).sorted_by(row => (-row.solved, row.penalty))
  for at in 0..rows.size {
    is_tied =
      at > 0 and (rows[at].solved, rows[at].penalty) == (rows[at - 1].solved, rows[at - 1].penalty)
    rows[at].rank = if is_tied { rows[at - 1].rank } else { at + 1 }
  }

  rows
}

fn first_solver(submissions: [Submission], problem: Text) -> Text {
  for submission in in_time_order(submissions).filter(each => each.problem == problem) {
    if submission.verdict == "" { break }
    if submission.verdict == "AC" { return "{submission.team} {submission.id}" }
  }

  ""
}

fn reply_to_rejudgment(submission: Submission, code: Text, n: Int) -> Text {
  if n > submission.rejudgments + 1 { return "ERR out_of_order" }
  if code == submission.verdict or n > submission.rejudgments { return "OK" }
  "ERR already_rejudged {submission.rejudgments} {submission.verdict}"
}

// What follows a verdict in its team's own feed. A team knows its own verdicts, and those of the
// others that have been shown.
fn score_and_rank(team: Text, before: [Submission], after: [Submission]) -> List<Text> {
  known =
    after.filter(each => each.team == team) + as_shown(after.filter(each => each.team != team))
  row = table_of(known).first_where(each => each.team == team) else panic("every team has a row")
  was = row_of(before, team)
  if (row.solved, row.penalty) == (was.solved, was.penalty) { return [] }
  ["SCORE {team} {row.solved} {row.penalty}", "RANK {team} {row.rank}"]
}

fn hidden_of(submissions: [Submission]) -> List<Submission> {
  submissions.filter(each => each.shown != each.verdict)
}

// Returns the submission that's revealed next, and its team's public rank.
fn next_hidden(submissions: [Submission]) -> (Submission, Int)? {
  hidden = hidden_of(submissions)
  lowest =
    try table_of(as_shown(submissions)).last_where(row => hidden.any(each => each.team == row.team))
  own = in_time_order(hidden).filter(each => each.team == lowest.team)
  (own.sorted_by(each => each.problem)[0], lowest.rank)
}

fn reply_to_next(submissions: [Submission], ordinal: Int) -> Text {
  (submission, rank) = next_hidden(submissions) else return "OK {ordinal}"
  "OK {ordinal} {submission.team} {rank} {submission.problem} {hidden_of(submissions).size}"
}

// `medals` has a medal's name for each rank that gets one, from the top.
fn place_of(row: Row, medals: [Text]) -> Text {
  medal = if row.solved > 0 and row.rank <= medals.size { medals[row.rank - 1] } else { "-" }
  "PLACE {row.team} {row.rank} {medal}"
}

fn is_settled(row: Row, submissions: [Submission]) -> Bool {
  table_of(as_shown(submissions)).filter(other => other.rank >= row.rank).all(other => {
    hidden_of(submissions).all(each => each.team != other.team)
      and table_of(submissions).any(real => real.team == other.team and real.rank == other.rank)
  })
}

// Returns the places that are due, and records them in `latest`, which has one for each team.
fn new_places(
  submissions: [Submission],
  medals: [Text],
  edit latest: Map<Text, Text>,
) -> List<Text> {
  var due = List<Text>()
  for row in reverse table_of(as_shown(submissions)) {
    place = place_of(row, medals)
    if is_settled(row, submissions) and latest.put(row.team, place) != place { due.push(place) }
  }

  due
}

// ## What a subscriber can work out from its notices

// Maps a subject, such as "RANK ann", to the last thing that was said of it.
fn picture_from(lines: Str) -> Map<Text, Text> {
  var picture = Map<Text, Text>()
  for line in lines.lines() {
    words = line.words().list()[2..]
    match words {
      ["VERDICT", id, _, _, _, code] => picture["VERDICT {id}"] = code
      ["REJUDGED", id, _, _, _, change] => {
        (from, to) = change.cut('>')
        expect picture.get("VERDICT {id}") == from
        picture["VERDICT {id}"] = to else ""
      }
      ["SCORE", team, solved, penalty] => picture["SCORE {team}"] = "{solved} {penalty}"
      ["FIRST", problem, ..] => picture["FIRST {problem}"] = words[2..].join(" ")
      ["RANKS", ..] => for move in words[1..] {
        [team, from, to] = move.split_in(ascii_set(":>")).list() else panic("bad move: {move}")
        expect (picture.get("RANK {team}") else "1") == from
        picture["RANK {team}"] = to
      }
      else => {}
    }
  }

  picture
}

fn expect_board(contest: Contest, viewer: Viewer, submissions: [Submission]) {
  rows = table_of(submissions)
  expect standings_of(contest, viewer)
    == rows.map(row => "{row.rank} {row.team} {row.solved} {row.penalty}{row.cells}").join("; ")

  picture = picture_from(whole_feed(contest, viewer))
  for submission in submissions {
    expect (picture.get("VERDICT {submission.id}") else "") == submission.verdict
  }

  for problem in problems {
    expect (picture.get("FIRST {problem}") else "") == first_solver(submissions, problem)
  }

  for row in rows {
    expect (picture.get("SCORE {row.team}") else "0 0") == "{row.solved} {row.penalty}"
    expect (picture.get("RANK {row.team}") else "1") == "{row.rank}"
  }
}

fn expect_every_view(contest: Contest, submissions: [Submission]) {
  expect_board(contest, :judge, submissions)
  expect_board(contest, :spectator, as_shown(submissions))
  for id, team in teams {
    feed = whole_feed(contest, :team(id))
    expect feed.count(" RANK ") == feed.count(" SCORE ")
    picture = picture_from(feed)
    for submission in submissions {
      expect (picture.get("VERDICT {submission.id}") else "")
        == if submission.team == team { submission.verdict } else { "" }
    }

    row = row_of(submissions, team)
    expect (picture.get("SCORE {team}") else "0 0") == "{row.solved} {row.penalty}"
  }
}

// Returns the lines of the whole feed that the README says go to a topic's followers.
fn lines_about(topic: Str, feed: Str) -> Text {
  var lines = List<Text>(), first_teams = Map<Text, Text>()
  for line in feed.lines() {
    words = line.words().list()
    audience: List<Text> = match words[2..] {
      ["CONTEST" | "PHASE", ..] => [topic]
      ["TEAM" | "SCORE", team, ..] => ["team:{team}"]
      ["SUBMISSION" | "VERDICT" | "REJUDGED", _, team, problem, ..] => [
        "team:{team}",
        "problem:{problem}",
      ]
      ["REVEAL", _, team, problem] => ["team:{team}", "problem:{problem}", "ranks"]
      ["PLACE", team, _, _] => ["team:{team}", "ranks"]
      ["FIRST", problem, ..] => {
        gainer = words.get(4) else ""
        loser = first_teams.put(problem, gainer) else ""
        ["team:{gainer}", "team:{loser}", "problem:{problem}"]
      }
      ["RANKS", ..] => {
        for move in words[3..].filter(move => "team:{move}".starts_with("{topic}:")) {
          lines.push("{words[..3].join(" ")} {move}")
        }

        ["ranks"]
      }
      else => panic("unknown notice: {line}")
    }

    if audience.has(topic) { lines.push(line) }
  }

  lines.join("\n")
}

fn expect_topics(contest: Contest, viewer: Viewer) {
  feed = whole_feed(contest, viewer)
  for topic in ["team:ann", "team:di", "problem:B", "ranks"] {
    var reader = follower(viewer, contest, "FOLLOW 0 {topic}")
    expect hear(edit reader, contest) == lines_about(topic, feed)
  }
}

// ## Random contests

fn pick(edit rng: random.Rng, choices: [Text]) -> Text { choices[rng.below(choices.size)] }

// Minutes and ids are often out of order, and minutes often tie. The last hour begins at turn 20.
fn random_submission(edit rng: random.Rng, turn: Int) -> Submission {
  Submission {
    id: 100 * rng.below(3) + turn,
    team: pick(edit rng, teams),
    problem: pick(edit rng, problems),
    minute: if turn < 20 { 20 * rng.below(4) } else { 220 + 20 * rng.below(4) },
  }
}

// The judges send FREEZE when their first submission from the last hour is refused.
fn submit(edit contest: Contest, edit submissions: List<Submission>, take submission: Submission) {
  line = "SUBMIT {submission.id} {submission.team} {submission.problem} {submission.minute}"
  if submission.minute >= 240 and submissions.all(earlier => earlier.minute < 240) {
    expect reply_from(edit contest, line) == "ERR not_frozen"
    play(edit contest, "FREEZE")
  }

  play(edit contest, line)
  submissions.push(submission)
}

// Gives a submission a verdict, and checks what its team hears after that verdict.
fn judge(
  edit contest: Contest,
  edit submissions: List<Submission>,
  at: Int,
  code: Text,
  is_hidden: Bool,
) {
  before = copy submissions
  team = teams.find(submissions[at].team) else panic("every submission has a team")
  var reader = Reader.logged_in(contest, :team(team), contest.team_feeds.size(team))
  publish_verdict(edit contest, edit submissions[at], code, is_hidden)

  heard = hear(edit reader, contest).lines().map(line => line.words().list()[2..].join(" "))
  if code == before[at].verdict {
    expect heard.is_empty()
  } else {
    expect heard[1..] == score_and_rank(teams[team], before, submissions)
  }
}

fn publish_verdict(
  edit contest: Contest,
  edit submission: Submission,
  code: Text,
  is_hidden: Bool,
) {
  if submission.verdict == "" {
    play(edit contest, "VERDICT {submission.id} {code}")
  } else {
    // This tries every number that has been used, the next one, and two beyond it.
    for n in 1..=submission.rejudgments + 3 {
      reply = reply_to_rejudgment(submission, code, n)
      expect reply_from(edit contest, "REJUDGE {submission.id} {code} {n}") == reply
      if reply == "OK" and code != submission.verdict {
        submission = Submission { ..submission, verdict: code, rejudgments: n }
      }
    }
  }

  submission.verdict = code
  if not is_hidden { submission.shown = code }
}

// Plays up to the first reveal, and calls `check` now and then.
fn play_to_the_ceremony(
  edit contest: Contest,
  edit rng: random.Rng,
  check: fn(Contest, [Submission]) fails Refusal,
) -> List<Submission> {
  var submissions = List<Submission>()
  for turn in 0..40 {
    if submissions.is_empty() or rng.below(5) < 2 {
      submit(edit contest, edit submissions, random_submission(edit rng, turn))
    } else {
      is_frozen = submissions.any(each => each.minute >= 240)
      at = rng.below(submissions.size)
      judge(edit contest, edit submissions, at, pick(edit rng, codes), is_frozen)
    }

    if turn % 4 == 3 { check(contest, submissions) }
  }

  play(edit contest, "END")
  for turn in 40..40 + rng.below(3) {
    late = Submission { ..random_submission(edit rng, turn), minute: 20 * rng.below(15) }
    play(edit contest, "SUBMIT {late.id} {late.team} {late.problem} {late.minute}")
    submissions.push(late)
    check(contest, submissions)
  }

  for at in 0..submissions.size {
    if submissions[at].verdict == "" {
      judge(edit contest, edit submissions, at, pick(edit rng, codes), is_hidden: true)
    }
  }

  submissions
}

fn show(edit submissions: List<Submission>, id: Int) {
  for edit submission in submissions {
    if submission.id == id { submission.shown = submission.verdict }
  }
}

test "every view agrees with the model, from the first submission to the late appeals" (seed: u64) {
  set_time_limit(120s)
  var rng = random.new(seed), contest = contest_of(teams)
  var submissions = play_to_the_ceremony(edit contest, edit rng, expect_every_view)
  var ordinal = 0
  loop {
    ordinal += 1
    expect reply_from(edit contest, "NEXT") == reply_to_next(submissions, ordinal)
    play(edit contest, "REVEAL {ordinal}")
    expect reply_from(edit contest, "SUBMIT 999 ann A 10") == "ERR after_the_end"
    hidden = hidden_of(submissions)
    if next_hidden(submissions) is some((next, _)) { show(edit submissions, next.id) }

    expect_every_view(contest, submissions)
    expect (contest.phase is :final) == (hidden.size <= 1)
    if hidden.size <= 1 { break }
    if rng.below(8) == 0 {
      at = rng.below(submissions.size)
      if submissions[at].shown == submissions[at].verdict {
        judge(edit contest, edit submissions, at, pick(edit rng, codes), is_hidden: true)
      }
    }
  }

  expect standings_of(contest, :spectator) == standings_of(contest, :judge)

  for _ in 0..3 {
    at = rng.below(submissions.size)
    judge(edit contest, edit submissions, at, pick(edit rng, codes), is_hidden: false)
  }

  expect_every_view(contest, submissions)
  for viewer in [Viewer.spectator, :judge] { expect_topics(contest, viewer) }
}

fn places_in(feed: Str) -> List<Text> {
  feed.lines().filter_map(line => "PLACE {try line.cut_text(" PLACE ").1}")
}

fn change_medals(edit contest: Contest, edit rng: random.Rng, edit medals: List<Text>) {
  (gold, silver, bronze) = (rng.below(3), rng.below(3), rng.below(3))
  play(edit contest, "MEDALS {gold} {silver} {bronze} {contest.medal_changes + 1}")
  names = "gold ".repeat(gold) + "silver ".repeat(silver) + "bronze ".repeat(bronze)
  medals = names.words().map(name => "{name}")
}

// Is true if the command ends in TO, and the next result's team has that public rank or better.
fn has_reached(submissions: [Submission], extent: Str) -> Bool {
  (_, rank) = next_hidden(submissions) else return false
  extent.strip_prefix("TO ")?.to_int() is some(limit) and rank <= limit
}

// Makes the model's reveals for a command that ends in `extent`, and makes each in the contest by
// itself. Returns the places that the model announces.
fn reveal_singly(
  edit contest: Contest,
  edit submissions: List<Submission>,
  extent: Str,
  medals: [Text],
  edit latest: Map<Text, Text>,
) -> List<Text> {
  var places = List<Text>()
  loop {
    play(edit contest, "REVEAL {contest.reveal_count + 1}")
    (last, _) = next_hidden(submissions) else return new_places(submissions, medals, edit latest)
    show(edit submissions, last.id)
    places.append(new_places(submissions, medals, edit latest))

    (next, _) = next_hidden(submissions) else return places
    goes_on = match extent.words().list() {
      ["CELL"] => next.team == last.team and next.problem == last.problem
      ["TO", _] => not has_reached(submissions, extent)
      else => false
    }

    if not goes_on { return places }
  }
}

test "runs and places agree with the model, whatever the jury changes" (seed: u64) {
  set_time_limit(120s)
  var rng = random.new(seed), contest = contest_of(teams), medals = List<Text>()
  change_medals(edit contest, edit rng, edit medals)
  var submissions = play_to_the_ceremony(edit contest, edit rng, (_, _) => {})
  var latest = Map<Text, Text>(), places = List<Text>(), appeals = 0

  // How many places had been announced when the jury last changed something.
  var outdated = 0
  while appeals < 4 {
    is_final = contest.phase is :final
    if is_final or rng.below(4) == 0 {
      outdated = places.size
      at = rng.below(submissions.size)
      if rng.below(2) == 0 {
        change_medals(edit contest, edit rng, edit medals)
      } else {
        judge(edit contest, edit submissions, at, pick(edit rng, codes), is_hidden: not is_final)
      }

      if is_final {
        places.append(new_places(submissions, medals, edit latest))
        appeals += 1
      }
    } else {
      extent =
        pick(edit rng, ["", "", "CELL", "CELL", "CELL", "TO 0", "TO 1", "TO 2", "TO 3", "TO 4"])
      var singly = copy contest, reply = "ERR rank_reached"
      if not has_reached(submissions, extent) {
        places.append(reveal_singly(edit singly, edit submissions, extent, medals, edit latest))
        reply = if extent == "" { "OK" } else { "OK {singly.reveal_count}" }
      }

      expect reply_from(edit contest, "REVEAL {contest.reveal_count + 1} {extent}") == reply
      for viewer in [Viewer.spectator, :judge] {
        expect whole_feed(contest, viewer) == whole_feed(singly, viewer)
      }
    }

    for viewer in [Viewer.spectator, :judge] {
      expect places_in(whole_feed(contest, viewer)) == places
    }

    // Whatever "settled" means, no place since that change may differ from the true one.
    true_places = table_of(submissions).map(row => place_of(row, medals))
    expect places[outdated..].all(place => true_places.has(place))
  }

  expect_every_view(contest, submissions)
  expect_topics(contest, :spectator)
}

// Returns all that the viewer is sent up to the first reveal. The seed decides everything that ann
// may know. The secret decides the other teams' hidden verdicts, and how many there are.
fn transcript(viewer: Viewer, seed: u64, secret: u64) -> Text {
  var rng = random.new(seed), secret_rng = random.new(secret)
  var contest = contest_of(teams), submissions = List<Submission>(), text = ""
  var reader = follower(viewer, contest, "FOLLOW 0 all")
  for turn in 0..30 {
    submit(edit contest, edit submissions, random_submission(edit rng, turn))
    is_frozen = submissions.any(each => each.minute >= 240)
    for at in 0..submissions.size {
      edit source = if is_frozen and submissions[at].team != "ann" { secret_rng } else { rng }
      if source.below(8) == 0 {
        judge(edit contest, edit submissions, at, pick(edit source, codes), is_frozen)
      }
    }

    if turn == 29 or (turn >= 27 and is_frozen) { play(edit contest, "END") }
    text.add(hear(edit reader, contest) + reply_to_standings(reader, contest))
    text.add("{last_accepted_login(contest, viewer)} {reader.follow(contest, none, [:everything])}")
  }

  text
}

// A refusal tells a client where a feed ends.
fn last_accepted_login(contest: Contest, viewer: Viewer) -> Int {
  var after = 0
  loop {
    _ = Reader.logged_in(contest, viewer, after + 1) catch _ { return after }
    after += 1
  }
}

test "neither a spectator nor a team can tell two frozen contests apart" (seed: u64) {
  set_time_limit(120s)
  for viewer in [Viewer.spectator, :team(0)] {
    expect transcript(viewer, seed, secret: 1) == transcript(viewer, seed, secret: 2)
  }
}

// This shows that the secret makes a difference, without which the test above would say nothing.
expect transcript(:judge, 0, secret: 1) != transcript(:judge, 0, secret: 2)
