// The store's rule for feeds relies on these, and no command breaks that rule.
test "adding a notice only grows a feed, but changing one doesn't" {
  var before = Feed()
  before.add(:team_added(0))
  var after = copy before
  after.add(:team_added(1))
  expect after.only_grew_since(before)

  after.notices.put(1, :team_added(2))
  expect not after.only_grew_since(before)
}

test "adding a notice only grows the teams' feeds, but removing one doesn't" {
  var before = TeamFeeds()
  before.add(0, :team_added(0))
  var after = copy before
  after.add(1, :team_added(1))
  expect after.only_grew_since(before)

  after.notices.remove((0, 1))
  expect not after.only_grew_since(before)
}
