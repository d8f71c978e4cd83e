// Works out the place and the medal that a team is announced with.
import ./terms { Medals, Rank }

pub type Medal = gold | silver | bronze

pub data Placing { rank: Rank, medal: Medal? }

// Medals go by rank, so teams that share a rank share a medal.
pub fn placing(medals: Medals, rank: Rank, solved: Size) -> Placing {
  medal: Medal? = if solved == 0 {
    none
  } else if rank <= medals.gold {
    :gold
  } else if rank <= medals.gold + medals.silver {
    :silver
  } else if rank <= medals.gold + medals.silver + medals.bronze {
    :bronze
  } else {
    none
  }

  Placing { rank, medal }
}
