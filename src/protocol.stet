// Parses the lines that clients send. README.md describes them.
import ./access { Role }
import ./contest { Command, Ordinal }
import ./terms {
  Format, Length, Medals, Minute, Name, Problem, ProblemCount, RankCount, Refusal, Verdict,
}

pub type Natural = Int where it >= 0

pub type Topic = everything | ranks | team(Name) | problem(Problem)

pub type Request =
  | log_in(role: Role, token: Text, after: Natural)
  | publish(Command)
  | standings
  | look_ahead
  | follow(after: Natural?, topics: List<Topic>)
  | unfollow

pub fn parse(line: [u8]) -> Request {
  text = line.utf8() else fail Refusal.unknown_command
  words = text.words().list()
  verb = words.first() else fail Refusal.unknown_command
  parse_arguments(verb, words[1..]) else fail Refusal.bad_arguments
}

// Returns none if the arguments don't suit the verb.
fn parse_arguments(verb: Str, arguments: [Str]) -> Request? {
  match verb {
    "LOGIN" => match arguments {
      [role, token] => :log_in(try Role.from_name(role), token, 0)
      ["team", token, after] => :log_in(:team, token, try number(after))
      else => none
    }
    "CONTEST" => {
      [minutes, problems] = arguments else return none
      :publish(:start(Format {
        minutes: try Length.of(try number(minutes)),
        problems: try ProblemCount.of(try number(problems)),
      }))
    }
    "TEAM" => {
      [name] = arguments else return none
      :publish(:add_team(try Name.of(name)))
    }
    "SUBMIT" => {
      [id, team, problem, minute] = arguments else return none
      :publish(
        :submit(
          try Name.of(team),
          try number(id),
          try parse_problem(problem),
          try Minute.of(try number(minute)),
        )
      )
    }
    "VERDICT" => {
      [id, code] = arguments else return none
      :publish(:judge(try number(id), try parse_verdict(code)))
    }
    "REJUDGE" => {
      (id, code, ordinal) = match arguments {
        [id, code] => (id, code, "1")
        [id, code, ordinal] => (id, code, ordinal)
        else => return none
      }

      :publish(
        :rejudge(try number(id), try parse_verdict(code), try Ordinal.of(try number(ordinal)))
      )
    }
    "MEDALS" => {
      (gold, silver, bronze, ordinal) = match arguments {
        [gold, silver, bronze] => (gold, silver, bronze, "1")
        [gold, silver, bronze, ordinal] => (gold, silver, bronze, ordinal)
        else => return none
      }

      medals = Medals {
        gold: try rank_count(gold),
        silver: try rank_count(silver),
        bronze: try rank_count(bronze),
      }

      :publish(:set_medals(medals, try Ordinal.of(try number(ordinal))))
    }
    "FREEZE" => if arguments.is_empty() { :publish(:freeze) } else { none }
    "END" => if arguments.is_empty() { :publish(:end) } else { none }
    "REVEAL" => {
      ordinal = try Ordinal.of(try number(try arguments.first()))
      match arguments[1..] {
        [] => :publish(:reveal_one(ordinal))
        ["CELL"] => :publish(:reveal_run(ordinal, :cell))
        ["TO", rank] => :publish(:reveal_run(ordinal, :to_rank(try rank_count(rank))))
        else => none
      }
    }
    "NEXT" => if arguments.is_empty() { :look_ahead } else { none }
    "STANDINGS" => if arguments.is_empty() { :standings } else { none }
    "FOLLOW" => {
      [start, _, ..] = arguments else return none
      after: Natural? = if start == "now" { none } else { try number(start) }
      var topics = List<Topic>()
      for word in arguments[1..] { topics.push(try parse_topic(word)) }
      :follow(after, topics)
    }
    "UNFOLLOW" => if arguments.is_empty() { :unfollow } else { none }
    else => fail Refusal.unknown_command
  }
}

fn number(word: Str) -> Natural? { Natural.of(try word.parse_digits(10)) }

fn rank_count(word: Str) -> RankCount? { RankCount.of(try number(word)) }

fn parse_problem(word: Str) -> Problem? {
  if word.size == 1 { Problem.of(Int(word[0]) - 'A') } else { none }
}

fn parse_verdict(code: Str) -> Verdict? { Verdict.all.first_where(verdict => verdict.code == code) }

fn parse_topic(word: Str) -> Topic? {
  match word.cut(':') {
    ("all", none) => :everything
    ("ranks", none) => :ranks
    ("team", some(name)) => :team(try Name.of(name))
    ("problem", some(letter)) => :problem(try parse_problem(letter))
    else => none
  }
}
