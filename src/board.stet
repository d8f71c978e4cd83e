// A scoreboard, which has a sheet for each team, and a feed of notices about how it has changed.
import server/store
import ./feeds { Feed }
import ./notices { Notice }
import ./scoring { Submission }
import ./sheet { Sheet }
import ./terms { SubmissionId, TeamId, Verdict }

// The rows are Frozen so that listing them doesn't copy their submissions.
pub type Board {
  sheets: store.Table<TeamId, Frozen<Sheet>> = store.Table(),
  pub readonly feed: Feed = Feed(),
}

pub Board is store.Tables

pub fn Board.new() -> Board { Board {} }

pub fn Board.sheet(self, team: TeamId) -> Frozen<Sheet> {
  @sheets.get(team) else panic("every team has a sheet")
}

// A sheet's position in this list is its team's id.
pub fn Board.all_sheets(self) -> List<Frozen<Sheet>> { @sheets.all().values() }

pub fn Board.announce(edit self, take notice: Notice) { @feed.add(notice) }

pub fn Board.add_team(edit self, team: TeamId) {
  @sheets.insert(team, Frozen.of(Sheet()))
  @announce(:team_added(team))
}

pub fn Board.add_submission(edit self, team: TeamId, submission: Submission) {
  @sheets.put(team, Frozen.of(@sheet(team).with_submission(submission)))
  @announce(:submitted(team, submission))
}

pub fn Board.set_verdict(edit self, team: TeamId, id: SubmissionId, verdict: Verdict) {
  before = @sheet(team)
  after = Frozen.of(before.with_verdict(id, verdict))
  @sheets.put(team, after)
  @announce(:judged(team, before.submission(id), verdict))
  if after.score != before.score { @announce(:scored(team, after.score)) }
}
