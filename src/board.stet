// One audience's scoreboard, which has a sheet for each team, and a feed of notices about how it
// has changed. A board derives its notices from its own sheets, so it can't leak what it wasn't
// told.
import server/store
import ./feeds { Feed }
import ./notices { Notice, Solver }
import ./ranking
import ./scoring { Score, Submission }
import ./sheet { Sheet }
import ./terms { Minute, Problem, SubmissionId, TeamId, Verdict, max_teams }

// The contenders to be first to solve a problem are its accepted and its pending submissions.
data SheetIndexes { contenders: store.Index<(Problem, Minute, SubmissionId)> }

SheetIndexes is store.Indexes<TeamId, Frozen<Sheet>> {
  fn add_keys(edit self, _team: TeamId, sheet: Frozen<Sheet>) {
    for each in sheet.submissions {
      if each.verdict is none | some(:accepted) {
        @contenders.add((each.problem, each.minute, each.id))
      }
    }
  }
}

// The rows are Frozen so that listing them doesn't copy their submissions.
pub type Board {
  sheets: store.Table<TeamId, Frozen<Sheet>, store.InMemory, SheetIndexes> = store.Table(),
  pub readonly feed: Feed = Feed(),
}

pub Board is store.Tables

pub fn Board.new() -> Board { Board {} }

pub fn Board.sheet(self, team: TeamId) -> Frozen<Sheet> {
  @sheets.get(team) else panic("every team has a sheet")
}

pub spec fn Board.sheet_if_any(self, team: Int) -> Frozen<Sheet>? {
  if 0 <= team < max_teams { @sheets.row(team) } else { none }
}

pub spec fn Board.has_sheets_for(self, team_count: Int) -> Bool {
  @sheets.size() == team_count
    and every team: TeamId { (@sheets.row(team) is not none) == (team < team_count) }
}

pub spec fn Board.has_other_sheets_of(self, before: Board, team: TeamId) -> Bool {
  every other: Int {
    other == team or @sheet_if_any(other) == before.sheet_if_any(other)
  }
}

pub spec fn Board.verdict_on(self, team: TeamId, id: SubmissionId) -> Verdict? {
  sheet = try @sheet_if_any(team)
  sheet.submissions[try sheet.submissions.find_where(each => each.id == id)].verdict
}

pub spec fn Board.has_given_verdict(
  self,
  before: Board,
  team: TeamId,
  id: SubmissionId,
  verdict: Verdict,
) -> Bool {
  before.sheet_if_any(team) is some(was)
    and was.submissions.find_where(each => each.id == id) is some(at)
    and @sheet_if_any(team)?.submissions
      == was.submissions.with_item_at(at, Submission { ..was.submissions[at], verdict })
    and @feed.get(before.feed.size() + 1) == Notice.judged(team, was.submissions[at], verdict)
}

pub spec fn Board.differs_only_in_feed(self, other: Board) -> Bool {
  identical(@sheets, other.sheets)
}

pub spec fn Board.has_equal_sheets(self, other: Board) -> Bool {
  @sheets.size() == other.sheets.size()
    and every team in 0..@sheets.size() { @sheet_if_any(team) == other.sheet_if_any(team) }
}

// A sheet's position in this list is its team's id.
pub fn Board.all_sheets(self) -> List<Frozen<Sheet>> {
  claim result.size == @sheets.size()
  claim every team in 0..result.size { @sheet_if_any(team) == result[team] }

  List.filled_by(@sheets.size(), team => @sheet(team))
}

pub spec fn Board.score_list(self) -> [Score] {
  range_list(0, @sheets.size()).map(team => @sheet_if_any(team)?.score else Score {})
}

pub fn Board.scores(self) -> List<Score> {
  claim result == @score_list()

  // Holding all of the sheets at once would cost a connection 50 KB, until its standings are sent.
  List.filled_by(@sheets.size(), team => @sheet(team).score)
}

// The team's rank if it had that score, and the others had theirs on this board.
pub spec fn Board.rank_given(self, team: TeamId, score: Score) -> Int {
  opaque
  if team >= @score_list().size { return 0 }
  ranking.rank_among(@score_list().with_item_at(team, score), score)
}

// Nobody is first while an earlier submission is pending, since that may yet be accepted.
fn Board.first_solver(self, problem: Problem) -> Solver? {
  var contenders = @sheets.all_by(it => it.contenders).under(problem)
  earliest = try contenders.next()
  (_, _, submission) = earliest.walk_key()
  if earliest.value().submission(submission).verdict is none { return none }
  Solver { team: earliest.key(), submission }
}

// Is true if the only new thing on any sheet is a pending submission.
pub fn Board.has_same_verdicts_as(self, before: Board) -> Bool {
  @sheets.all_changes(before.sheets, (_, was, now) => judged_on(was) == judged_on(now))
}

pub spec fn Board.keeps_verdicts_of(self, before: Board) -> Bool {
  every team: TeamId {
    verdicts_on(@sheets.row(team)) == verdicts_on(before.sheets.row(team))
  }
}

spec fn verdicts_on(row: Frozen<Sheet>?) -> [Submission] {
  sheet = row else return []
  sheet.submissions.filter(each => each.verdict is not none)
}

fn judged_on(sheet: Frozen<Sheet>?) -> List<Submission> {
  claim result == verdicts_on(sheet)

  (sheet else return []).submissions.filter(each => each.verdict is not none)
}

pub fn Board.announce(edit self, take notice: Notice) {
  proved require notice is not :ranked(_, _)

  @feed.add(notice)
}

pub fn Board.announce_all(edit self, notices: [Notice]) {
  proved require every notice in notices { notice is not :ranked(_, _) }

  @feed.add_all(notices)
}

pub fn Board.add_team(edit self, team: TeamId) {
  claim @has_other_sheets_of(old self, team) and @feed.extends(old @feed, verdict_at: none)
  claim @feed.has_no_new_place(old @feed)
  claim @sheet_if_any(team) is some(sheet) and sheet.submissions.is_empty()

  @sheets.insert(team, Frozen.of(Sheet()))
  @announce(:team_added(team))
}

pub fn Board.add_submission(edit self, team: TeamId, submission: Submission) {
  claim @has_other_sheets_of(old self, team) and @feed.extends(old @feed, verdict_at: none)
  claim @feed.has_no_new_place(old @feed)
  claim (old self).sheet_if_any(team) is some(was)
    and @sheet_if_any(team)?.submissions == was.submissions + [submission]

  sheet = @sheet(team).with_submission(submission)
  @announce(:submitted(team, submission))
  @replace_sheet(team, sheet, submission.problem)
}

pub fn Board.set_verdict(edit self, team: TeamId, id: SubmissionId, verdict: Verdict) {
  // It changes that one verdict, and announces it and no other.
  claim @has_other_sheets_of(old self, team)
    and @feed.extends(old @feed, verdict_at: (old @feed).size() + 1)
  claim @has_given_verdict(old self, team, id, verdict) and @feed.has_no_new_place(old @feed)

  submission = @sheet(team).submission(id)
  @announce(:judged(team, submission, verdict))
  @replace_sheet(team, @sheet(team).with_verdict(id, verdict), submission.problem)
}

// Saves a sheet that has changed on one problem, and announces what follows from that.
fn Board.replace_sheet(edit self, team: TeamId, take sheet: Sheet, problem: Problem) {
  claim @has_other_sheets_of(old self, team) and @feed.extends(old @feed, verdict_at: none)
  claim @feed.has_no_new_place(old @feed)
  claim @sheet_if_any(team)?.submissions == (old sheet).submissions
    and @sheets.size() == (old @sheets).size()

  (old_score, new_score) = (@sheet(team).score, sheet.score)
  old_first = @first_solver(problem)
  @sheets.put(team, Frozen.of(sheet))

  if new_score != old_score {
    @announce(:scored(team, new_score))
    @announce_moves(team, old_score)
  }

  new_first = @first_solver(problem)
  if new_first != old_first {
    @announce(:first_solver_changed(problem, old_first, new_first))
  }
}

fn Board.announce_moves(edit self, team: TeamId, old_score: Score) {
  after = @scores()
  var before = copy after
  before[team] = old_score
  moves = ranking.moves(before, after)
  if not moves.is_empty() { @announce(:moved(moves)) }
}
