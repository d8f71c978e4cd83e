// Writes a board's standings, with a line for each team, from the top.
import ./ranking
import ./roster { Roster }
import ./scoring { Submissions }
import ./sheet { Sheet }
import ./terms { max_problems, problem_letter }

pub fn lines(sheets: [Frozen<Sheet>], roster: Roster) -> Text {
  scores = sheets.map(sheet => sheet.score)
  ranks = ranking.ranks(scores)
  var text = ""
  for team in ranking.listing_order(scores) {
    score = scores[team]
    cells = cells_text(sheets[team].submissions)
    text.add("{ranks[team]} {roster.name_of(team)} {score.solved} {score.penalty}{cells}\n")
  }

  text
}

// Leaves out each problem for which there's nothing to show.
fn cells_text(submissions: Submissions) -> Text {
  var text = ""
  for problem in 0..max_problems {
    cell = scoring.cell(submissions, problem)
    if cell.solution is none and cell.wrong_tries == 0 and cell.pending_tries == 0 { continue }
    minute = if cell.solution is some(solution) { "{solution.minute}" } else { "-" }
    text.add(" {problem_letter(problem)}:{minute}/{cell.wrong_tries}/{cell.pending_tries}")
  }

  text
}
