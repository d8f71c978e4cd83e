// Helpers for tests that play a contest with no server. Semicolons stand for line breaks.
import ./access { Viewer }
import ./contest { Contest }
import ./protocol
import ./reader { Reader }

pub fn play(edit contest: Contest, script: Str) {
  for line in script.split(';') {
    :publish(command) = protocol.parse(line) else panic("{line} isn't a judge's command")
    contest.apply(command)
  }
}

// Returns what the server would reply. A refused command is discarded, as it is by the store.
pub fn reply_from(edit contest: Contest, line: Str) -> Text {
  var draft = copy contest
  reply = respond(edit draft, line) catch reason { return "ERR {reason.words()}" }
  contest = draft
  reply.trim_end()
}

fn respond(edit contest: Contest, line: Str) -> Text {
  match protocol.parse(line) {
    :look_ahead => Reader(:judge).look_ahead(contest)
    :publish(command) => {
      contest.apply(command)
      contest.reply_to(command)
    }
    else => panic("{line} isn't a judge's command")
  }
}

// A five-hour contest with problems A to C.
pub fn contest_of(teams: [Text]) -> Contest {
  var contest = Contest()
  play(edit contest, "CONTEST 300 3")
  for team in teams { play(edit contest, "TEAM {team}") }
  contest
}

pub fn reply_to_standings(reader: Reader, contest: Contest) -> Text {
  standings = reader.standings(contest)
  List.filled_by(standings.batch_count(), number => standings.batch(number)).join("")
}

// Leaves out the reply's first line.
pub fn standings_of(contest: Contest, viewer: Viewer = :judge) -> Text {
  reply_to_standings(Reader(viewer), contest).lines()[1..].join("; ")
}

pub fn follower(viewer: Viewer, contest: Contest, line: Str) -> Reader {
  :follow(after, topics) = protocol.parse(line) else panic("{line} isn't a FOLLOW")
  var reader = Reader(viewer)
  _ = reader.follow(contest, after, topics)
  reader
}

// Returns the lines that the reader hasn't been sent yet.
pub fn hear(edit reader: Reader, contest: Contest) -> Text {
  var lines = ""
  while reader.is_behind(contest) { lines.add(reader.read_on(contest)) }
  lines.trim_end()
}

// A team's own feed, or else all of the one that the viewer may follow.
pub fn whole_feed(contest: Contest, viewer: Viewer) -> Text {
  var reader = if viewer is :team(_) {
    Reader(viewer)
  } else {
    follower(viewer, contest, "FOLLOW 0 all")
  }

  hear(edit reader, contest)
}

// Plays the script, and returns what a spectator hears of it, without each line's feed and number.
pub fn news(edit contest: Contest, topics: Str, script: Str) -> Text {
  var reader = follower(:spectator, contest, "FOLLOW now {topics}")
  play(edit contest, script)
  hear(edit reader, contest).lines().map(line => line.words().list()[2..].join(" ")).join("; ")
}
