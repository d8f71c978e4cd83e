// Ranks the teams. Each function takes every team's score, in the order of their ids.
import ./scoring { Score }
import ./terms { Rank, TeamId }

pub fn beats(score: Score, other: Score) -> Bool {
  // Problems solved come first, and then penalty time.
  claim result
    == if score.solved != other.solved {
      score.solved > other.solved
    } else {
      score.penalty < other.penalty
    }

  score.solved > other.solved or (score.solved == other.solved and score.penalty < other.penalty)
}

// Better scores have smaller keys.
fn sort_key(score: Score) -> (Int, Int) { (-score.solved, score.penalty) }

pub spec fn rank_among(scores: [Score], score: Score) -> Int {
  1 + scores.count(other => beats(other, score))
}

// A team's rank is one more than the number of teams that beat it, so equal scores share a rank.
pub fn ranks(scores: [Score]) -> List<Int> {
  claim result.size == scores.size
  claim every team, score in scores {
    result[team] == 1 + scores.count(other => beats(other, score))
  }

  best_first = scores.sorted_by(score => sort_key(score))
  scores.map(score => 1 + count_better(best_first, score))
}

// The rank that a score would give one team, in place of the score that it has here.
pub fn rank_with(scores: [Score], team: TeamId, score: Score) -> Rank {
  claim team < scores.size and result == rank_among(scores.with_item_at(team, score), score)

  var with_score = copy scores
  with_score[team] = score
  1 + with_score.count(other => beats(other, score))
}

fn count_better(best_first: [Score], score: Score) -> Size {
  proved require every later in 0..best_first.size {
    every earlier in 0..later { not beats(best_first[later], best_first[earlier]) }
  }

  claim result == best_first.count(other => beats(other, score))

  best_first.partition_point(other => beats(other, score))
}

// Teams that share a rank are listed in the order that they were added.
pub spec fn is_listed_above(team: Int, score: Score, other: Int, other_score: Score) -> Bool {
  beats(score, other_score) or (score == other_score and team < other)
}

// The teams as the standings list them, from the top.
pub fn listing_order(scores: [Score]) -> List<Int> {
  claim is_permutation(result, range_list(0, scores.size))
  claim every lower in 0..result.size {
    every upper in 0..lower {
      is_listed_above(result[upper], scores[result[upper]], result[lower], scores[result[lower]])
    }
  }

  List.filled_by(scores.size, team => team).sorted_by(team => sort_key(scores[team]))
}

pub data Move { team: TeamId, from: Rank, to: Rank }

// The teams whose rank has changed, from the top.
pub fn moves(before: [Score], after: [Score]) -> List<Move> {
  require before.size == after.size

  (old_ranks, new_ranks) = (ranks(before), ranks(after))
  listing_order(after)
    .filter(team => old_ranks[team] != new_ranks[team])
    .map(team => Move { team, from: old_ranks[team], to: new_ranks[team] })
}
