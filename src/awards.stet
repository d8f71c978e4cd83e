// Works out the place and the medal that a team is announced with.
import server/store
import ./notices { Notice }
import ./ranking { rank_among }
import ./scoring { Score }
import ./terms { Medals, Rank, TeamId }

pub type Medal = gold | silver | bronze

pub data Placing { rank: Rank, medal: Medal? }

// This is the team's rank among these scores, with the medal for that rank.
pub spec fn is_place_of(told: Placing, team: Int, scores: [Score], medals: Medals) -> Bool {
  score = scores.get(team) else return false
  told.rank == rank_among(scores, score) and has_due_medal(told, score.solved, medals)
}

spec fn has_due_medal(told: Placing, solved: Int, medals: Medals) -> Bool {
  (told.medal is some(:gold)) == (solved > 0 and told.rank <= medals.gold)
    and (told.medal is some(:silver))
      == (solved > 0 and 0 < told.rank - medals.gold <= medals.silver)
    and (told.medal is some(:bronze))
      == (solved > 0 and 0 < told.rank - medals.gold - medals.silver <= medals.bronze)
}

// Medals go by rank, so teams that share a rank share a medal.
pub fn placing(medals: Medals, rank: Rank, solved: Size) -> Placing {
  claim result.rank == rank and has_due_medal(result, solved, medals)

  medal: Medal? = if solved == 0 {
    none
  } else if rank <= medals.gold {
    :gold
  } else if rank <= medals.gold + medals.silver {
    :silver
  } else if rank <= medals.gold + medals.silver + medals.bronze {
    :bronze
  } else {
    none
  }

  Placing { rank, medal }
}

// Returns a notice for each team below that rank, from the bottom up, unless its latest says the
// same.
pub fn update_places(
  edit latest: store.Table<TeamId, Placing>,
  scores: [Score],
  medals: Medals,
  last_rank_in_doubt: Int,
) -> List<Notice> {
  claim every notice in result {
    notice is :placed(team, told)
      and is_place_of(told, team, scores, medals)
      and told.rank > last_rank_in_doubt
  }

  // None of those teams is passed over, and each change to `latest` is told.
  claim every team, score in scores {
    if rank_among(scores, score) > last_rank_in_doubt { has_place(latest, team, scores, medals) }
  }

  claim tells_changes(result, old latest, latest)

  ranks = ranking.ranks(scores)
  var notices = List<Notice>()
  listing = ranking.listing_order(scores)
  for done, team in reverse listing {
    invariant every at in done..listing.size {
      ranks[listing[at]] <= last_rank_in_doubt or has_place(latest, listing[at], scores, medals)
    }

    // Each change so far has its notice.
    invariant tells_changes(notices, old latest, latest)

    if ranks[team] <= last_rank_in_doubt { continue }
    due = placing(medals, ranks[team], scores[team].solved)
    if latest.get(TeamId(team)) != due {
      latest.put(team, due)
      notices.push(:placed(team, due))
    }
  }

  notices
}

spec fn has_place(
  latest: store.Table<TeamId, Placing>,
  team: Int,
  scores: [Score],
  medals: Medals,
) -> Bool {
  key = TeamId.of(team) else return false
  latest.row(key) is some(told) and is_place_of(told, team, scores, medals)
}

spec fn tells_changes(
  notices: [Notice],
  before: store.Table<TeamId, Placing>,
  after: store.Table<TeamId, Placing>,
) -> Bool {
  every team: TeamId {
    after.row(team) == before.row(team)
      or (after.row(team) is some(told) and notices.has(:placed(team, told)))
  }
}
