// The values that the protocol speaks of, and their limits.

pub const max_teams = 1_000
pub const max_problems = 26
pub const max_minutes = 31 * 24 * 60
pub const max_submissions_per_team = 1_000

const name_characters =
  ascii_set_where(c => c is 'a'..='z' | 'A'..='Z' | '0'..='9' | '-' | '_' | '.')

// A name can't hold a space, a colon or a line break, so it can't pass for another part of a line.
pub type Name = Text where 1 <= it.size <= 40 and it.bytes.all(c => name_characters.has(c))

// Teams are numbered in the order that they were added. Clients only see their names.
pub type TeamId = Int where 0 <= it < max_teams

pub type Rank = Int where 1 <= it <= max_teams

pub type RankCount = Int where 0 <= it <= max_teams

// How many ranks get each medal.
pub data Medals { gold: RankCount = 0, silver: RankCount = 0, bronze: RankCount = 0 }

// Problems are numbered from 0. Clients call them A, B and so on.
pub type Problem = Int where 0 <= it < max_problems

pub fn problem_letter(problem: Problem) -> Char { Char(u8(problem) + 'A') }

// Whole minutes since the contest began.
pub type Minute = Int where 0 <= it < max_minutes

pub type Length = Int where 1 <= it <= max_minutes
pub type ProblemCount = Int where 1 <= it <= max_problems
pub data Format { minutes: Length, problems: ProblemCount }

pub table Phase | hides_verdicts: Bool | has_ended: Bool {
  open          | false                | false
  frozen        | true                 | false
  ceremony      | true                 | true
  final         | false                | true
}

// Judges choose these. Of two submissions in the same minute, the one with the lower id came first.
pub type SubmissionId = Int where it >= 0

pub table Verdict | code: Str | is_penalized: Bool {
  accepted        | "AC"      | false
  wrong_answer    | "WA"      | true
  time_limit      | "TLE"     | true
  memory_limit    | "MLE"     | true
  runtime_error   | "RTE"     | true
  compile_error   | "CE"      | false
}

// Why a request was refused.
pub type Refusal =
  | unknown_command  // The line doesn't begin with a command.
  | bad_arguments    // An argument is missing, malformed or out of range.
  | bad_token
  | too_many_tries      // This address has sent too many wrong tokens lately.
  | too_late_to_log_in  // LOGIN has to be the first line.
  | judges_only
  | no_such_team
  | no_such_problem
  | no_such_submission
  | no_such_notice
  | not_started      // No judge has sent CONTEST yet.
  | already_started  // An earlier CONTEST said something else.
  | after_the_end    // It's too late for a new team or submission, or the minute is past the last.
  | id_taken         // A different submission has this id.
  | not_frozen       // The submission is from the last hour, and no judge has sent FREEZE yet.
  | already_judged   // Only REJUDGE can change a verdict.
  | not_judged       // There's no verdict to change.
  | not_ended        // No judge has sent END yet.
  | out_of_order     // An earlier reveal, rejudgment or change of the medals hasn't been made.
  | rank_reached     // The next result is from a team that the run was meant to stop before.
  | all_revealed
  | too_many_teams
  | too_many_submissions
  | already_rejudged(count: Int, present: Verdict)  // Another rejudgment has this number.
  | already_set(count: Int, present: Medals)        // Another change of the medals has this number.
  | still_judging(ids: List<SubmissionId>)          // Verdicts are missing. Only NEXT gives ids.

// What follows "ERR" in the reply.
pub fn Refusal.words(self) -> Text {
  match self {
    :already_rejudged(count, present) => "already_rejudged {count} {present.code}"
    :already_set(count, present) =>
      "already_set {count} {present.gold} {present.silver} {present.bronze}"
    :still_judging(ids) => "still_judging{ids.map(id => " {id}").join("")}"
    else => "{self}"
  }
}
