// The proofs of what each reveal releases. Nothing here runs.
import ../board { Board }
import ../contest { Command, Contest, Ordinal }
import ../notices { Notice }
import ../ranking { beats, is_listed_above }
import ../scoring { Submission }
import ../terms { TeamId }

// A result is named by its team, and by its position on that team's sheet.
spec fn result_on(board: Board, team: TeamId, at: Int) -> Submission? {
  (try board.sheet_if_any(team)).submissions.get(at)
}

spec fn is_hidden(contest: Contest, team: TeamId, at: Int) -> Bool {
  result_on(contest.public, team, at) != result_on(contest.judges, team, at)
}

spec fn hides_any(contest: Contest, team: TeamId) -> Bool {
  contest.public.sheet_if_any(team) != contest.judges.sheet_if_any(team)
}

spec fn hides_nothing(contest: Contest) -> Bool {
  every team: TeamId { not hides_any(contest, team) }
}

// Of the teams that have a hidden result, this one is listed lowest in the public standings.
spec fn is_lowest(contest: Contest, team: TeamId) -> Bool {
  hides_any(contest, team)
    and contest.public.sheet_if_any(team) is some(sheet)
    and every other: TeamId {
      if other != team
          and hides_any(contest, other)
          and contest.public.sheet_if_any(other) is some(other_sheet) {
        is_listed_above(other, other_sheet.score, team, sheet.score)
      }
    }
}

// A team's results go problem by problem, and earliest first.
spec fn is_teams_next(contest: Contest, team: TeamId, at: Int) -> Bool {
  is_hidden(contest, team, at)
    and result_on(contest.judges, team, at) is some(next)
    and every later: Int {
      if later != at
          and is_hidden(contest, team, later)
          and result_on(contest.judges, team, later) is some(other) {
        next.problem < other.problem or (next.problem == other.problem and next.is_before(other))
      }
    }
}

// The result that the contest chooses is the one that those rules say is next.
fn next_due(contest: Contest) -> (TeamId, Size)? {
  proved require contest.is_valid()
  claim (result is none) == hides_nothing(contest)
  claim if result is some((team, at)) {
    is_lowest(contest, team) and is_teams_next(contest, team, at)
  }

  // Its id leads back to it.
  claim if result is some((team, at)) {
    contest.public.sheet_if_any(team) is some(sheet)
      and sheet.submissions.find_where(each => each.id == sheet.submissions[at].id) == at
  }

  next = try contest.upcoming()
  (next.team, try contest.judges.sheet(next.team).submissions.find(next.submission))
}

// A new reveal puts that result on the public board, and leaves every other as it was.
pub fn reveal_releases_one_result(
  edit contest: Contest,
  ordinal: Ordinal,
  team: TeamId,
  at: Size,
) -> ProofOnly<Bool> fails nothing {
  proved require contest.is_valid(), ordinal > contest.reveal_count
  claim result

  due = next_due(contest)
  before = copy contest
  contest.apply(:reveal_one(ordinal)) catch _ { return proof_only(true) }
  prove (due is some((owner, _)) and owner == team)
    or contest.public.sheet_if_any(team) == before.public.sheet_if_any(team)

  spec source = if due == (team, at) { before.judges } else { before.public }
  proof_only(
    result_on(contest.public, team, at) == result_on(source, team, at)
      and result_on(contest.judges, team, at) == result_on(before.judges, team, at)
  )
}

// If a reveal changes a team's public sheet, every other team's is left alone, and no team that was
// ranked lower had anything hidden.
pub fn reveals_go_bottom_up(
  edit contest: Contest,
  command: Command,
  team: TeamId,
  other: TeamId,
) -> Bool fails nothing {
  claim result

  if command is not :reveal_one(_) { return true }
  if team == other or other >= contest.public.all_sheets().size { return true }
  before = copy contest
  contest.apply(command) catch _ { return true }
  if contest.public.sheet(team) == before.public.sheet(team) { return true }

  was_lower = beats(before.public.sheet(team).score, before.public.sheet(other).score)
  had_hidden = before.public.sheet(other) != before.judges.sheet(other)
  contest.public.sheet(other) == before.public.sheet(other) and not (was_lower and had_hidden)
}

// The public feed announces the reveal, then tells that result's verdict, and tells no other.
pub fn reveal_announces_one_result(
  edit contest: Contest,
  ordinal: Ordinal,
  number: Int,
) -> ProofOnly<Bool> fails nothing {
  proved require contest.is_valid(), ordinal > contest.reveal_count
  claim result

  (team, at) = next_due(contest) else return proof_only(true)
  before = copy contest
  contest.apply(:reveal_one(ordinal)) catch _ { return proof_only(true) }
  spec feed = contest.public.feed
  spec first = before.public.feed.size() + 1
  spec is_new_verdict = feed.get(number) is some(:judged(_, _, _))
    and feed.get(number) != before.public.feed.get(number)
  proof_only(
    result_on(before.public, team, at) is some(shown)
      and result_on(before.judges, team, at)?.verdict is some(verdict)
      and feed.get(first) == Notice.revealing(ordinal, team, shown.problem)
      and feed.get(first + 1) == Notice.judged(team, shown, verdict)
      and (number == first + 1 or not is_new_verdict)
  )
}

// The ceremony ends with the last hidden result, no sooner and no later.
pub fn last_reveal_ends_ceremony(edit contest: Contest, ordinal: Ordinal) -> ProofOnly<Bool>
    fails nothing {
  proved require contest.is_valid(), ordinal > contest.reveal_count
  claim result

  contest.apply(:reveal_one(ordinal)) catch _ { return proof_only(true) }
  proof_only((contest.phase is :final) == hides_nothing(contest))
}
