// The contests that scenes begin with. Each leaves a judge logged in, on the connection "judge".
import ./clients { log_in_as_judge, publish }

pub fn start_contest() {
  log_in_as_judge("judge")
  publish("CONTEST 300 3; TEAM ann; TEAM bo")
}

pub fn reach_the_ceremony() {
  start_contest()
  publish("FREEZE; SUBMIT 1 ann A 250; SUBMIT 2 bo A 260; VERDICT 1 AC; VERDICT 2 WA; END")
}

pub fn start_with_three_teams() {
  log_in_as_judge("judge")
  publish("CONTEST 300 2; TEAM ann; TEAM bo; TEAM cy")
}

// ann has solved A at minute 100, bo has at 130 after a wrong try, and cy has tried nothing.
pub fn put_ann_ahead_of_bo() {
  start_with_three_teams()
  publish("SUBMIT 1 ann A 100; VERDICT 1 AC")
  publish("SUBMIT 2 bo A 120; VERDICT 2 WA; SUBMIT 3 bo A 130; VERDICT 3 AC")
}

// ann leads bo, and there's a gold medal and a silver.
pub fn put_two_medals_at_stake() {
  start_with_three_teams()
  publish("MEDALS 1 1 0; SUBMIT 1 ann A 100; VERDICT 1 AC; SUBMIT 2 bo A 150; VERDICT 2 AC")
}

// ann leads bo, and four submissions from the last hour are waiting for their verdicts.
pub fn reach_the_last_minute() {
  start_with_three_teams()
  publish("SUBMIT 1 ann A 100; VERDICT 1 AC; SUBMIT 2 bo A 150; VERDICT 2 AC; FREEZE")
  publish("SUBMIT 3 cy A 250; SUBMIT 4 cy A 260; SUBMIT 5 cy B 270; SUBMIT 6 bo B 280")
}

pub fn end_with_four_hidden() {
  reach_the_last_minute()
  publish("VERDICT 3 WA; VERDICT 4 AC; VERDICT 5 WA; VERDICT 6 AC; END")
}
