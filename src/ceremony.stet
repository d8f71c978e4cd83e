// Chooses the result to reveal next. A result is hidden as long as the public's sheet and the
// judges' differ on it, so there's no list of hidden results that could fall out of ordinal.
import ./ranking { beats, is_listed_above, rank_among }
import ./scoring { Score, Submission }
import ./sheet { Sheet }
import ./terms { Rank, RankCount, SubmissionId, TeamId }

// Returns the team that's listed lowest in the public standings, of those with a hidden result.
pub fn next_team(public: [Frozen<Sheet>], judges: [Frozen<Sheet>]) -> Size? {
  require public.size == judges.size
  claim (result is none) == (public == judges)
  claim if result is some(chosen) {
    chosen < public.size and public[chosen] != judges[chosen] and every team in 0..public.size {
      if team != chosen and public[team] != judges[team] {
        is_listed_above(team, public[team].score, chosen, public[chosen].score)
      }
    }
  }

  var lowest: Size? = none
  for team, shown in public {
    if shown == judges[team] { continue }
    if lowest is not some(other) or not beats(shown.score, public[other].score) { lowest = team }
  }

  lowest
}

// Returns the judges' version of a team's next hidden result. A team's results go problem by
// problem, and earliest first.
pub fn next_result(public: Sheet, judges: Sheet) -> Submission {
  require public.submissions.size == judges.submissions.size
  claim any at, each in judges.submissions { each == result and each != public.submissions[at] }
  claim every at, each in judges.submissions {
    if each != public.submissions[at] {
      each.problem > result.problem
        or (each.problem == result.problem and not each.is_before(result))
    }
  }

  var hidden = List<Submission>()
  for position, submission in judges.submissions {
    invariant every at in 0..position {
      if judges.submissions[at] != public.submissions[at] { hidden.has(judges.submissions[at]) }
    }

    if submission != public.submissions[position] { hidden.push(submission) }
  }

  hidden.min_by(each => (each.problem, each.minute, each.id)) else panic("the sheets differ")
}

pub spec fn scores_on(sheets: [Frozen<Sheet>]) -> [Score] { sheets.map(sheet => sheet.score) }

spec fn rank_on(sheets: [Frozen<Sheet>], team: Int) -> Int {
  sheet = sheets.get(team) else return 0
  rank_among(scores_on(sheets), sheet.score)
}

spec fn is_in_doubt(public: [Frozen<Sheet>], judges: [Frozen<Sheet>], team: Int) -> Bool {
  public.get(team) != judges.get(team) or rank_on(public, team) != rank_on(judges, team)
}

fn ranks_on(sheets: [Frozen<Sheet>]) -> List<Int> {
  claim result.size == sheets.size and every team, rank in result { rank == rank_on(sheets, team) }

  ranking.ranks(sheets.map(sheet => sheet.score))
}

// Returns the worst public rank of a team that has a hidden result or another rank on the judges'
// board, or 0 if there's no such team. The teams below that rank are settled.
pub fn last_rank_in_doubt(public: [Frozen<Sheet>], judges: [Frozen<Sheet>]) -> Int {
  require public.size == judges.size
  claim every team in 0..public.size {
    if is_in_doubt(public, judges, team) { rank_on(public, team) <= result }
  }

  claim result == 0 or any team in 0..public.size {
    is_in_doubt(public, judges, team) and rank_on(public, team) == result
  }

  claim (result == 0) == (public == judges)

  true_ranks = ranks_on(judges)
  var last = 0
  for team, rank in ranks_on(public) {
    if rank > last and (rank != true_ranks[team] or public[team] != judges[team]) { last = rank }
  }

  last
}

// Whose result is next, that team's public rank, and the submission as the judges know it.
pub data Upcoming { team: TeamId, rank: Rank, submission: Submission }

// Returns none if nothing is hidden.
pub fn upcoming(public: [Frozen<Sheet>], judges: [Frozen<Sheet>]) -> Upcoming? {
  team = try next_team(public, judges)
  Upcoming {
    team,
    rank: 1 + public.count(other => beats(other.score, public[team].score)),
    submission: next_result(public[team], judges[team]),
  }
}

// How far a run of reveals goes.
pub type Extent = cell | to_rank(RankCount)

// A run to a rank mustn't release this result, even as its first.
pub fn Extent.stops_before(self, next: Upcoming) -> Bool {
  self is :to_rank(rank) and next.rank <= rank
}

// Is true if a run that began with `first` goes on to `next`.
pub fn Extent.goes_on(self, first: Upcoming, next: Upcoming) -> Bool {
  match self {
    :cell => next.team == first.team and next.submission.problem == first.submission.problem
    :to_rank(_) => not @stops_before(next)
  }
}

pub fn lowest_pending_ids(sheets: [Frozen<Sheet>], count: Size) -> List<SubmissionId> {
  if count == 0 { return [] }
  ids = sheets.flat_map(
    sheet => sheet.submissions.filter(each => each.verdict is none).map(each => each.id)
  )
  ids.sorted().first_items(count)
}

pub fn hidden_count(public: [Frozen<Sheet>], judges: [Frozen<Sheet>]) -> Int {
  require public.size == judges.size

  var count = 0
  for team, sheet in judges {
    for at, submission in sheet.submissions {
      if submission != public[team].submissions[at] { count += 1 }
    }
  }

  count
}
