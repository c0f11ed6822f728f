test "the ranking puts the worst first, breaks a tie by slot, and leaves out the blameless" {
  var book = Ledger()
  expect book.ranking().is_empty()

  book.charge(9, 2)
  book.charge(4, 2)
  book.charge(5, 0)
  book.charge(7, 1)
  book.charge(7, 2)
  expect book.ranking().map(share => (share.slot, share.spills)) == [(7, 3), (4, 2), (9, 2)]
  expect book.spills == 7
}

test "only a piece on the wall can be the worst" {
  var book = Ledger()
  book.charge(each(spout, taken_down), 9)
  expect book.worst_piece() is none
  book.charge(4, 1)
  expect book.worst_piece() == 4
}

test "the worst piece's share is out of all the spills, even those that touched no piece" {
  var book = Ledger()
  book.charge(4, 1)
  expect book.describe_share(4) == "1 of 1 spill"
  book.charge(4, 1)
  book.charge(spout, 5)
  expect book.worst_piece() == 4 and book.describe_share(4) == "2 of 7 spills"
  book.charge(4, 3_757)
  book.charge(taken_down, 20_351)
  expect book.describe_share(4) == "3,759 of 24,115 spills"
}
