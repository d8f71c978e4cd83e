// The contests that scenes begin with. Each leaves a judge logged in, on the connection "judge".
import ./clients { log_in_as_judge, publish }

pub fn start_contest() {
  log_in_as_judge("judge")
  publish("CONTEST 300 3; TEAM ann; TEAM bo")
}

pub fn end_with_two_hidden() {
  start_contest()
  publish("FREEZE; SUBMIT 1 ann A 250; SUBMIT 2 bo A 260; VERDICT 1 AC; VERDICT 2 WA; END")
}

// The contest has problems A and B.
pub fn start_with_teams(teams: [Str]) {
  log_in_as_judge("judge")
  publish("CONTEST 300 2")
  for team in teams { publish("TEAM {team}") }
}

// ann has solved A at minute 100, and her rivals have tried nothing.
pub fn let_ann_score_first(rivals: [Str]) {
  start_with_teams(["ann"] + rivals)
  publish("SUBMIT 1 ann A 100; VERDICT 1 AC")
}

// bo has solved it too, at minute 150, and cy has tried nothing.
pub fn put_ann_ahead_of_bo() {
  let_ann_score_first(rivals: ["bo", "cy"])
  publish("SUBMIT 2 bo A 150; VERDICT 2 AC")
}

// Four submissions from the last hour are waiting for their verdicts.
pub fn reach_the_last_minute() {
  put_ann_ahead_of_bo()
  publish("FREEZE")
  publish("SUBMIT 3 cy A 250; SUBMIT 4 cy A 260; SUBMIT 5 cy B 270; SUBMIT 6 bo B 280")
}

pub fn end_with_four_hidden() {
  reach_the_last_minute()
  publish("VERDICT 3 WA; VERDICT 4 AC; VERDICT 5 WA; VERDICT 6 AC; END")
}
