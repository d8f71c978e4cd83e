// Runs the built server on real sockets: a contest with all the teams and problems that it allows,
// and then the crowds in crowds.stet and listeners.stet.
//
// It starts in an empty folder, with the program's path in PROGRAM and a free port in PORT.
import file_details
import net
import random
import settings
import ../src/terms { max_problems, max_teams, problem_letter }
import ./crowds
import ./driver {
  Client, check, new_judge, publish, start_server, stop_server, team_name, team_token,
}
import ./listeners

const submissions = 10_000
const single_reveals = 2_000
const longest_run = 1_000
const hidden_submissions = single_reveals + longest_run

fn submit_and_judge(port: net.Port, first_id: Int, count: Size, first_minute: Int) {
  var rng = random.new(u64(first_id))
  publish(port, List.filled_by(count, i => {
    problem = problem_letter(rng.below(max_problems))
    "SUBMIT {first_id + i} {team_name(i % max_teams)} {problem} {first_minute + rng.below(60)}"
  }))

  publish(port, List.filled_by(count, i => {
    "VERDICT {first_id + i} {if rng.below(2) == 0 { "AC" } else { "WA" }}"
  }))
}

fn play_a_large_contest(port: net.Port) {
  var judge = new_judge(port)
  judge.expect_ok("CONTEST 300 {max_problems}")
  publish(port, List.filled_by(max_teams, team => "TEAM {team_name(team)}"))
  submit_and_judge(port, 0, submissions - hidden_submissions, first_minute: 0)
  judge.expect_ok("FREEZE")
  submit_and_judge(port, submissions, hidden_submissions, first_minute: 240)
  check(Client(port).standings() != new_judge(port).standings(), "nothing was hidden")
  check_hidden_rank(port)

  judge.expect_ok("END")
  judge.expect_ok("MEDALS 100 200 300")
  for ordinal in 1..=single_reveals { judge.expect_ok("REVEAL {ordinal}") }
  check(judge.ask("NEXT").ends_with(" {longest_run}"), "NEXT miscounted the hidden results")
  reply = judge.ask("REVEAL {single_reveals + 1} TO 0")
  check(reply == "OK {hidden_submissions}", "the run got {reply}")
  var fan = Client(port)
  rows = judge.standings()
  check(fan.standings() == rows, "the final standings differ")

  fan.expect_ok("FOLLOW 0 all")
  var verdicts = 0, places = List<Text>()
  loop {
    line = fan.read_line()
    if line.contains(" VERDICT ") { verdicts += 1 }
    if line.cut_text(" PLACE ").1 is some(place) { places.push(place) }
    if line.ends_with(" PHASE final") { break }
  }

  check(verdicts == submissions, "the public feed has {verdicts} verdicts")
  check(places == rows.reversed().map(place_in), "the places aren't the final standings")
}

// ann's latest score is hidden, so her rank sets it against the other teams' public scores.
fn check_hidden_rank(port: net.Port) {
  var ann = Client(port)
  notices = ann.log_in_and_catch_up(team_token)
  at = notices.find_last_where(each => each.contains(" SCORE ")) else panic("ann has no score")
  score = score_in(notices[at], at: 4)
  rows = ann.standings()
  check(rows.any(row => row.contains(" ann ") and score_in(row, at: 2) != score), "it isn't hidden")
  rank = 1 + rows.count(row => not row.contains(" ann ") and score_in(row, at: 2) < score)
  check(notices[at + 1] == "team {at + 2} RANK ann {rank}", "ann heard {notices[at + 1]}")
}

// Reads the two words that begin at that position. A better score gives a smaller pair.
fn score_in(line: Str, at: Size) -> (Int, Int) {
  numbers = line.words().list()[at..at + 2].map(word => word.to_int() else panic("bad: {line}"))
  (-numbers[0], numbers[1])
}

fn place_in(row: Text) -> Text {
  [rank, team, solved, ..] = row.words().list() else panic("bad row: {row}")
  medal = match rank.to_int() else panic("bad row: {row}") {
    _ if solved == "0" => "-"
    1..=100 => "gold"
    101..=300 => "silver"
    301..=600 => "bronze"
    else => "-"
  }

  "{team} {rank} {medal}"
}

// The saved contest holds the hidden verdicts, so no other user of the machine may read it.
fn check_data_is_private() {
  folder = file_details.metadata("data", follow: true) else panic("there's no data folder")
  check((folder.mode & 0o077) == 0, "others can open the data folder")
}

fn main() {
  port = settings.port("PORT") else panic("PORT isn't set")
  server = start_server(port, max_files: 1_000)
  play_a_large_contest(port)
  stop_server(server)
  check_data_is_private()

  // These are timed, so they can't be scripts of their own, which would run side by side.
  crowds.try_crowds(port)
  listeners.try_listeners(port)
}
