// Writes a board's standings, with a line for each team, from the top.
import ./board { Board }
import ./ranking
import ./roster { Roster }
import ./scoring { Score, Submissions }
import ./sheet { Sheet }
import ./terms { Rank, TeamId, max_problems, problem_letter }

const rows_per_batch = 32

data Row { rank: Rank, team: TeamId }

// The standings of one moment, which can be written a batch at a time while the contest goes on.
// The board and the roster share their tables with the contest's, so this takes little memory.
pub type Standings { heading: Text, rows: List<Row>, board: Board, roster: Roster }

pub fn Standings.new(take heading: Text, board: Board, roster: Roster) -> Standings {
  Standings { heading, rows: rows_for(board.scores()), board: copy board, roster: copy roster }
}

fn rows_for(scores: [Score]) -> List<Row> {
  ranks = ranking.ranks(scores)
  ranking.listing_order(scores).map(team => Row { rank: ranks[team], team })
}

// The first batch has the heading, so there's one even if there are no teams.
pub fn Standings.batch_count(self) -> Size { max(@rows.size.ceil_div(rows_per_batch), 1) }

pub fn Standings.batch(self, number: Size) -> Text {
  rows = @rows[number * rows_per_batch..].first_items(rows_per_batch)
  text = lines(rows, rows.map(row => @board.sheet(row.team)), @roster)
  if number == 0 { @heading + text } else { text }
}

// Each row has the sheet at the same position.
fn lines(rows: [Row], sheets: [Frozen<Sheet>], roster: Roster) -> Text {
  var text = ""
  for at, row in rows {
    (score, cells) = (sheets[at].score, cells_text(sheets[at].submissions))
    text.add("{row.rank} {roster.name_of(row.team)} {score.solved} {score.penalty}{cells}\n")
  }

  text
}

// Leaves out each problem for which there's nothing to show.
fn cells_text(submissions: Submissions) -> Text {
  var text = ""
  for problem in 0..max_problems {
    cell = scoring.cell(submissions, problem)
    if cell.solution is none and cell.wrong_tries == 0 and cell.pending_tries == 0 { continue }
    minute = if cell.solution is some(solution) { "{solution.minute}" } else { "-" }
    text.add(" {problem_letter(problem)}:{minute}/{cell.wrong_tries}/{cell.pending_tries}")
  }

  text
}
