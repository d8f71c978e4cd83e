fn scores_of(pairs: [(Size, Int)]) -> List<Score> {
  pairs.map(((solved, penalty)) => Score { solved, penalty })
}

test "more problems beat less time, and less time breaks a tie" {
  scores = scores_of([(1, 5), (2, 900), (0, 0), (2, 899)])
  expect ranks(scores) == [3, 2, 4, 1]
  expect listing_order(scores) == [3, 1, 0, 2]
}

test "equal scores share a rank, and the next rank is skipped" {
  scores = scores_of([(0, 0), (1, 30), (0, 0), (1, 30), (1, 31)])
  expect ranks(scores) == [4, 1, 4, 1, 3]
  expect listing_order(scores) == [1, 3, 4, 0, 2]
}

test "a new score is ranked among the other teams, even in the last of 1,000 places" {
  scores = List.filled(1_000, Score { solved: 1, penalty: 30 })
  (penalty, rank) = each((29, 1), (30, 1), (31, 1_000))
  expect rank_with(scores, team: 999, score: Score { solved: 1, penalty }) == rank
}

expect ranks([]).is_empty()
