test "the ranking puts the most first, breaks a tie by slot, and leaves out slots with none" {
  var counts = Counts()
  expect counts.ranking().is_empty()

  counts.add(9, 2)
  counts.add(4, 2)
  counts.add(5, 0)
  counts.add(7, 1)
  counts.add(7, 2)
  expect counts.ranking().map(share => (share.slot, share.count)) == [(7, 3), (4, 2), (9, 2)]
  expect counts.total == 7
}
