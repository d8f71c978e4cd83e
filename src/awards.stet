// Works out the place and the medal that a team is announced with.
import server/store
import ./notices { Notice }
import ./ranking
import ./scoring { Score }
import ./terms { Medals, Rank, TeamId }

pub type Medal = gold | silver | bronze

pub data Placing { rank: Rank, medal: Medal? }

// Medals go by rank, so teams that share a rank share a medal.
pub fn placing(medals: Medals, rank: Rank, solved: Size) -> Placing {
  medal: Medal? = if solved == 0 {
    none
  } else if rank <= medals.gold {
    :gold
  } else if rank <= medals.gold + medals.silver {
    :silver
  } else if rank <= medals.gold + medals.silver + medals.bronze {
    :bronze
  } else {
    none
  }

  Placing { rank, medal }
}

// Returns a notice for each team below that rank, from the bottom up, unless its latest says the
// same.
pub fn update_places(
  edit latest: store.Table<TeamId, Placing>,
  scores: [Score],
  medals: Medals,
  last_rank_in_doubt: Int,
) -> List<Notice> {
  claim every notice in result { notice is :placed(_, _) }

  ranks = ranking.ranks(scores)
  var notices = List<Notice>()
  for team in reverse ranking.listing_order(scores) {
    if ranks[team] <= last_rank_in_doubt { break }
    due = placing(medals, ranks[team], scores[team].solved)
    if latest.get(TeamId(team)) != due {
      latest.put(team, due)
      notices.push(:placed(team, due))
    }
  }

  notices
}
