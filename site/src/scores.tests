fn outcome_of(bag: Bag, groups: [(Size, Fate)]) -> Outcome? {
  Outcome.of(Layout.of([]), bag, none, groups.flat_map(((count, fate)) => List.filled(count, fate)))
}

fn figures_of(bag: Bag, groups: [(Size, Fate)]) -> (Int, Text, Int) {
  card = (outcome_of(bag, groups) else panic("it's a whole bag")).card
  (card.score(), card.describe_ride(), card.points())
}

test "points are the score times the ride as they're shown, rounded down" {
  expect figures_of(:single, [(1, :home(150))]) == (100, "2.5 s", 250)
  expect figures_of(:jar, [(912, :home(836)), (62, :spilled), (26, :stuck(10))])
    == (91, "13.9 s", 1_264)
  expect figures_of(:jar, [(999, :home(60)), (1, :stuck(0))]) == (99, "1.0 s", 99)
  expect figures_of(:jar, [(9, :home(600)), (991, :spilled)]) == (0, "10.0 s", 0)
  expect figures_of(:handful, [(100, :spilled)]) == (0, "–", 0)
}

test "the ride is the mean of those that got home, to the nearest tenth" {
  expect figures_of(:single, [(1, :home(152))]).1 == "2.5 s"
  expect figures_of(:single, [(1, :home(153))]).1 == "2.6 s"
  expect figures_of(:handful, [(1, :home(60)), (3, :home(300)), (96, :spilled)]).1 == "4.0 s"
  expect figures_of(:flood, [(50_000, :home(216_000))]) == (100, "3,600.0 s", 360_000)
}

test "there's no outcome until the whole bag has had its go" {
  expect outcome_of(:handful, [(99, :spilled), (1, :waiting)]) is none
  expect outcome_of(:handful, [(99, :spilled)]) is none
}

test "stuck marbles are listed most first, and the lower slot first on a tie" {
  outcome =
    outcome_of(:handful, [(20, :stuck(7)), (50, :stuck(9)), (20, :stuck(2)), (10, :spilled)])
  expect outcome?.stuck.ranking().map(share => (share.slot, share.spills))
    == [(9, 50), (2, 20), (7, 20)]
}
