// Parses the lines that clients send. README.md describes them.
import ./access { Role }
import ./contest { Command }
import ./terms { Name, Refusal }

pub type Request = log_in(role: Role, token: Text) | publish(Command) | standings

pub fn parse(line: [u8]) -> Request {
  text = line.utf8() else fail Refusal.unknown_command
  words = text.words().list()
  verb = words.first() else fail Refusal.unknown_command
  parse_arguments(verb, words[1..]) else fail Refusal.bad_arguments
}

// Returns none if the arguments don't suit the verb.
fn parse_arguments(verb: Str, arguments: [Str]) -> Request? {
  match verb {
    "LOGIN" => {
      [role, token] = arguments else return none
      :log_in(try Role.from_name(role), token)
    }
    "TEAM" => {
      [name] = arguments else return none
      :publish(:add_team(try Name.of(name)))
    }
    "STANDINGS" => if arguments.is_empty() { :standings } else { none }
    else => fail Refusal.unknown_command
  }
}
