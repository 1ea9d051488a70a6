import ./samples

test "neighbors take turns, and the others share a slot" {
  turns = List.filled_by(4, gateway => Turn { gateway, free_from: 10 })
  expect assign(samples.row(), turns).map(sent => sent.slot) == [10, 11, 10, 11]
}
